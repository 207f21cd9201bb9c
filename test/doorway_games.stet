// Plays long games with footprints that have dozens of entrances or possible doors. An
// argument gives the number of games.
import ./long_games

fn main() -> u8 {
  games = (Env.args().first().map(count => count.to_int()) else some(6)) else {
    Log.line("the number of games has to be a number")
    return 2
  }

  if long_games.play_games(:many_ways_in, 48, games) { 0 } else { 1 }
}
