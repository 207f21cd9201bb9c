// Plays long games with footprints that have dug cells, most of which need a way in too. An
// argument gives the number of games.
import ./long_games
import ./support/arguments { number_of_games }

fn main() -> u8 {
  games = number_of_games(12) else return 2
  if long_games.play_games(:digging, 36, games) { 0 } else { 1 }
}
