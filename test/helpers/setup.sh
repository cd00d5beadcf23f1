# Each script in test/ starts by sourcing this from the package's folder. It gives the script a
# scratch folder, and the steps that a user of the package would take.
set -eu

package=$PWD
programs=$package/test/programs
scratch=$(mktemp -d)
trap 'rm -rf "$scratch"' EXIT

fail() {
  echo "$1" >&2
  exit 1
}

# Makes an empty project of the given name in the scratch folder, and goes into it.
enter_new_project() {
  mkdir "$scratch/$1"
  cd "$scratch/$1"
  head -n 1 "$package/package.stet" > package.stet
}

# Runs `stet add` with these arguments. It has to pass, and warn of no panics.
add_without_warnings() {
  stet add "$@" > added 2>&1 || fail "$(cat added)"
  if grep -i -E 'guard|panic|not proved' added; then fail 'stet add warns about the package'; fi
}

# Goes into a new project that has added the package.
enter_project_with_package() {
  enter_new_project "${1:-project}"
  add_without_warnings "$package" local/batch_out
}

# Makes one of test/programs the project's src/main.stet.
use_program() {
  mkdir -p src
  cp "$programs/$1.stet" src/main.stet
}

# Does the same, but first replaces the second argument with the third throughout the program.
use_edited_program() {
  sed "s/$2/$3/g" "$programs/$1.stet" > src/main.stet
  if cmp -s "$programs/$1.stet" src/main.stet; then fail "the edit left $1.stet as it was"; fi
}

# Runs the `stet accept` command that README.md gives, which is its only block of shell.
accept_as_in_readme() {
  sh -euc "$(readme_command)"
}

readme_command() {
  sed -n '/^```sh$/,/^```$/p' "$package/README.md" | sed '/^```/d'
}

# Fails unless the file has just the lines that follow its name.
expect_lines() {
  file=$1
  shift
  printf '%s\n' "$@" | diff - "$file"
}
