#!/bin/sh
# Adds a library that uses the package to an empty project. Stet checks `must not panic` there too,
# but without the help of the package's claims.
set -eu

package=$PWD
folder=$(mktemp -d)
trap 'rm -rf "$folder"' EXIT
mkdir "$folder/prices" "$folder/project"

cd "$folder/prices"
head -n 1 "$package/package.stet" > package.stet
stet add "$package" local/batch_out

cat > prices.stet <<'END'
pub module
import local/batch_out { Limits, Plan }

pub fn calls(items: [Int]) -> List<List<Int>> {
  plan = Plan(items, n => n, _ => "shop", _ => 1, _ => Limits { max_count: 2 })
  plan.batches().map(batch => batch.requests())
}
END

cd "$folder/project"
head -n 1 "$package/package.stet" > package.stet
stet add ../prices local/prices > added 2>&1 || { cat added; exit 1; }
if grep -i -E 'guard|panic|not proved' added; then
  echo 'stet add warns users of a library about the package' >&2
  exit 1
fi

mkdir src
cat > src/main.stet <<'END'
import local/prices

fn main() {
  Console.print("{prices.calls([1, 2, 1, 3])}")
}
END

stet run src/main.stet > printed
echo '[[1, 2], [3]]' | diff - printed
