// Reaches the package only through the library in prices.stet.
import local/prices

fn main() {
  Console.print("{prices.calls([1, 2, 1, 3])}")
  Console.print("{prices.look_up([1, 2, 3, 4])}")
}
