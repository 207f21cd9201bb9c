// Checks a pond and a moat on large maps, against a plain flood of the whole map.
import ./large_maps

fn main() {
  large_maps.check_on_each_map(["L~", "~~~~~\n~LLL~\n~LLL~\n~~!~~"])
}
