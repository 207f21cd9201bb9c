// Plays long games with footprints that have dug cells, most of which need a way in too. An
// argument gives the number of games.
import ./long_games

fn main() -> u8 {
  games = (Env.args().first().map(count => count.to_int()) else some(12)) else {
    Log.line("the number of games has to be a number")
    return 2
  }

  if long_games.play_games(:digging, 36, games) { 0 } else { 1 }
}
