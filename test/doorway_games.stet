// Plays long games with footprints that have dozens of entrances or possible doors. An
// argument gives the number of games.
import ./long_games
import ./support/arguments { number_of_games }

fn main() -> u8 {
  games = number_of_games(6) else return 2
  if long_games.play_games(:many_ways_in, 48, games) { 0 } else { 1 }
}
