// Reduces a selection to its runs.
import ../outline { Row }

// Adjacent selected siblings at this depth, none of which has a selected ancestor. They and all
// their descendants are the rows from start up to end.
pub data Run { start: Size, end: Size, depth: Size }

// Returns the runs in reading order.
pub fn find_runs<Id: Key + Copy + Owned>(rows: [Row<Id>], selected: Set<Id>) -> List<Run> {
  var runs = List<Run>(), at: Size = 0
  while at < rows.size {
    decreases rows.size - at

    if selected.has(rows[at].id) {
      run = run_from(rows, selected, at)
      runs.push(run)

      // This passes over the run's descendants, so a selected one never starts a run of its own.
      at = run.end
    } else {
      at += 1
    }
  }

  runs
}

fn run_from<Id: Key + Copy + Owned>(rows: [Row<Id>], selected: Set<Id>, start: Size) -> Run {
  depth = rows[start].depth
  var end = start + 1
  while end < rows.size {
    row = rows[end]
    if row.depth < depth or (row.depth == depth and not selected.has(row.id)) { break }
    end += 1
  }

  Run { start, end, depth }
}

// Returns the ids of the siblings themselves, without their descendants.
pub fn Run.members<Id: Key + Copy + Owned>(self, rows: [Row<Id>]) -> List<Id> {
  rows[@start..@end].filter(row => row.depth == @depth).map(row => row.id)
}
