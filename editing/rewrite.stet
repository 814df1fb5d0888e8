// Carries out the moves that the rules allowed. They come in reading order, and never overlap.
import ../outline { Row }
import ./rules { Move }

// Gives each run its new depth, and leaves every row where it is.
pub fn shifted<Id: Key + Copy + Owned>(rows: [Row<Id>], moves: [Move]) -> List<Row<Id>> {
  var out = copy rows
  for move in moves {
    for at in move.run.start..move.run.end {
      out[at].depth = rows[at].depth - move.run.depth + move.depth
    }
  }

  out
}
