// Reduces a selection to its runs.
import ../outline { Row }

// Adjacent selected siblings at this depth, none of which has a selected ancestor. They and all
// their descendants are the rows from start up to end.
pub data Run { start: Size, end: Size, depth: Size }

// Returns the runs in reading order.
pub fn find_runs<Id: Key + Copy + Owned>(rows: [Row<Id>], selected: Set<Id>) -> List<Run> {
  claim every run in result { run.is_in(rows) and run.is_selected(rows, selected) }
  claim are_apart(result)
  claim every at, row in rows {
    if selected.has(row.id) {
      any run in result { run.start <= at < run.end }
    }
  }

  var runs = List<Run>(), at: Size = 0
  while at < rows.size {
    invariant at <= rows.size and are_apart(runs)
    invariant every run in runs {
      run.end <= at and run.is_in(rows) and run.is_selected(rows, selected)
    }

    invariant every done in 0..at {
      if selected.has(rows[done].id) {
        any run in runs { run.start <= done < run.end }
      }
    }

    decreases rows.size - at

    if selected.has(rows[at].id) {
      run = run_from(rows, selected, at)
      runs.push(run)

      // This passes over the run's descendants, so a selected one never starts a run of its own.
      at = run.end
    } else {
      at += 1
    }
  }

  runs
}

fn run_from<Id: Key + Copy + Owned>(rows: [Row<Id>], selected: Set<Id>, start: Size) -> Run {
  require start < rows.size
  claim result.start == start and result.is_in(rows)
  claim if selected.has(rows[start].id) { result.is_selected(rows, selected) }

  depth = rows[start].depth
  var end = start + 1
  while end < rows.size {
    row = rows[end]
    if row.depth < depth or (row.depth == depth and not selected.has(row.id)) { break }
    end += 1
  }

  Run { start, end, depth }
}

// Returns the ids of the siblings themselves, without their descendants.
pub fn Run.members<Id: Key + Copy + Owned>(self, rows: [Row<Id>]) -> List<Id> {
  rows[@start..@end].filter(row => row.depth == @depth).map(row => row.id)
}

// The claims above are written in these terms.

// The run is some whole subtrees, whose roots are siblings.
pub spec fn Run.is_in<Id: Key + Copy + Owned>(self, rows: [Row<Id>]) -> Bool {
  @start < @end <= rows.size
    and rows[@start].depth == @depth
    and (every at in @start..@end { rows[at].depth >= @depth })
    and (@end == rows.size or rows[@end].depth <= @depth)
}

// Every one of the run's siblings is selected.
pub spec fn Run.is_selected<Id: Key + Copy + Owned>(
  self,
  rows: [Row<Id>],
  selected: Set<Id>,
) -> Bool {
  @end <= rows.size and every at in @start..@end {
    if rows[at].depth == @depth { selected.has(rows[at].id) }
  }
}

pub spec fn Run.has_member<Id: Key + Copy + Owned>(self, rows: [Row<Id>], id: Id) -> Bool {
  @end <= rows.size and any at in @start..@end { rows[at].depth == @depth and rows[at].id == id }
}

// The runs are in reading order, and no row is in two of them.
pub spec fn are_apart(runs: [Run]) -> Bool {
  every later in 0..runs.size {
    every earlier in 0..later { runs[earlier].end <= runs[later].start }
  }
}
