// The scripts that play random games all take the same argument.

// Returns the number that was given, or the usual one. If it's no number, this says so and returns
// none.
pub fn number_of_games(usual: Int) -> Int? {
  argument = Env.args().first() else return usual
  games = argument.to_int()
  if games is none { Log.line("the number of games has to be a number") }
  games
}
