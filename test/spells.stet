// Plays the benchmark's spell on each map, and compares all its answers with those of the first
// version of the package, which flooded the whole map for each site and screened it for each edit.
import ../bench/maps
import ../bench/spell

const digests: [(maps.Kind, u64); 2] = [
  (:country, 0xd72d_b713_1115_382b),
  (:thicket, 0xc7bb_60af_6129_402b),
]

fn main() -> u8 {
  for (kind, expected) in digests {
    digest = spell.play(maps.make(kind, 2048), 500, :whole, 0).digest
    if digest != expected {
      Log.line("the spell on the {kind} map has other answers, with the digest {digest.hex(16)}")
      return 1
    }
  }

  0
}
