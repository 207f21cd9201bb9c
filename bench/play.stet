// Times long spells of building on two large maps. The arguments are the number of spells on each,
// and then `whole` to read every word of the masks in each turn, `ways-in` for footprints that need
// one, or `moats` for ones with a moat.
import ./buildings { Style }
import ./maps
import ./spell { Part, Reading }

fn main() -> u8 {
  arguments = Env.args()
  spells = (if arguments.first() is some(count) { count.to_int() } else { 20 }) else 0
  reading: Reading = if arguments is [_, word] and word == "whole" { :whole } else { :screen }
  style: Style = match arguments {
    [_, word] if word == "ways-in" => :ways_in
    [_, word] if word == "moats" => :moats
    else => :plain
  }

  if spells < 1 {
    Log.line("the number of spells has to be 1 or more")
    return 2
  }

  for kind in [maps.Kind.country, maps.Kind.thicket] {
    map = maps.make(kind, 2048)
    reports = List.filled_by(spells, seed => spell.play(map, 500, reading, seed, style))
    var digest: u64 = 0, total = 0s, parts = List<Text>()
    for report in reports { digest ^= report.digest }
    for part in Part.all {
      var time = 0s
      for report in reports { time += report.times[Int(part)] / spells }
      parts.push("{part} {milliseconds(time)}")
      total += time
    }

    Console.print("{kind}: digest {digest.hex(16)}")
    Console.print("  {milliseconds(total)} ms a spell: {parts.join(", ")}")
  }

  0
}

fn milliseconds(time: Duration) -> Text { (time.float_seconds() * 1000.0).to_fixed(1) }
