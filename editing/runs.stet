// Reduces a selection to its runs.
import ../outline { BadRequest, Row }
import ./faults { selection_has_fault }
import ./shape { copies, parent_of, previous_sibling_of }

// Adjacent selected siblings at this depth, none of which has a selected ancestor. They and all
// their descendants are the rows from start up to end.
pub data Run { start: Size, end: Size, depth: Size }

// Returns the runs in reading order.
pub fn find_runs<Id: Key + Copy + Owned>(rows: [Row<Id>], selection: [Id]) -> List<Run>
    fails BadRequest<Id> {
  claim fails == any id in selection { copies(rows, id) == 0 }
  claim if fails fault { selection_has_fault(selection, rows, fault) }
  claim if succeeds { are_the_runs(result, rows, selection) }

  selected = selected_in(rows, selection)
  var runs = List<Run>(), at: Size = 0
  while at < rows.size {
    invariant every run in runs { run.end <= at and run.is_whole(rows, selection) }
    invariant every done in 0..at { is_carried(rows, selection, done) == is_in_any(runs, done) }
    decreases rows.size - at

    // Runs are passed over whole, so no ancestor of this row is selected.
    prove not is_carried(rows, selection, parent_of(rows, at))

    if selected.has(rows[at].id) {
      run = run_from(rows, selected, at)
      prove run.is_whole(rows, selection)
      prove every inside in at..run.end { is_carried(rows, selection, inside) }
      runs.push(run)

      // This passes over the run's descendants, so a selected one never starts a run of its own.
      at = run.end
    } else {
      at += 1
    }
  }

  runs
}

// An id that isn't in the outline is refused, since the caller's selection must be out of date.
fn selected_in<Id: Key + Copy + Owned>(rows: [Row<Id>], selection: [Id]) -> Set<Id>
    fails BadRequest<Id> {
  claim fails == any id in selection { copies(rows, id) == 0 }
  claim if fails fault { selection_has_fault(selection, rows, fault) }
  claim if succeeds {
    every id: Id { result.has(id) == selection.has(id) }
  }

  selected = Set.of(selection)
  var found = Set<Id>()
  for at, row in rows {
    invariant every id in selection { found.has(id) == (copies(rows[..at], id) > 0) }

    if selected.has(row.id) { found.add(row.id) }
  }

  if selection.first_where(id => not found.has(id)) is some(id) { fail :unknown_node(id) }
  selected
}

fn run_from<Id: Key + Copy + Owned>(rows: [Row<Id>], selected: Set<Id>, start: Size) -> Run {
  require start < rows.size

  // It's short, so that a caller's build sees that the search ends.
  claim start < result.end <= rows.size
  claim result.start == start and result.is_in(rows)
  claim every at in start + 1..result.end {
    rows[at].depth > result.depth or selected.has(rows[at].id)
  }

  claim not (result.has_next_sibling(rows) and selected.has(rows[result.end].id))

  depth = rows[start].depth
  var end = start + 1
  while end < rows.size {
    row = rows[end]
    if row.depth < depth or (row.depth == depth and not selected.has(row.id)) { break }
    end += 1
  }

  Run { start, end, depth }
}

// Returns the ids of the siblings themselves, without their descendants.
pub fn Run.members<Id: Key + Copy + Owned>(self, rows: [Row<Id>]) -> List<Id> {
  proved require @is_in(rows)
  claim result == @member_ids(rows)

  rows[@start..@end].filter(row => row.depth == @depth).map(row => row.id)
}

// The claims above are written in these terms.

// These are the runs of the selection, in reading order, and they hold all that it carries.
pub spec fn are_the_runs<Id: Key + Copy + Owned>(
  runs: [Run],
  rows: [Row<Id>],
  selection: [Id],
) -> Bool {
  are_apart(runs)
    and (every run in runs { run.is_whole(rows, selection) })
    and every at in 0..rows.size { is_carried(rows, selection, at) == is_in_any(runs, at) }
}

// The row is selected, or one of its ancestors is.
pub spec fn is_carried<Id: Key + Copy + Owned>(rows: [Row<Id>], selection: [Id], at: Int) -> Bool {
  decreases at + 1

  0 <= at < rows.size
    and (selection.has(rows[at].id) or is_carried(rows, selection, parent_of(rows, at)))
}

// The run's members are selected, but their ancestors aren't, and nor are the siblings beside it.
pub spec fn Run.is_whole<Id: Key + Copy + Owned>(self, rows: [Row<Id>], selection: [Id]) -> Bool {
  @is_in(rows)
    and (every at in @start..@end { rows[at].depth > @depth or selection.has(rows[at].id) })
    and not is_carried(rows, selection, parent_of(rows, @start))
    and not is_carried(rows, selection, previous_sibling_of(rows, @start))
    and not (@has_next_sibling(rows) and selection.has(rows[@end].id))
}

// The run is some whole subtrees, whose roots are siblings.
pub spec fn Run.is_in<Id: Key + Copy + Owned>(self, rows: [Row<Id>]) -> Bool {
  @start < @end <= rows.size
    and rows[@start].depth == @depth
    and (every at in @start..@end { rows[at].depth >= @depth })
    and (@end == rows.size or rows[@end].depth <= @depth)
}

pub spec fn Run.has_next_sibling<Id: Key + Copy + Owned>(self, rows: [Row<Id>]) -> Bool {
  @end < rows.size and rows[@end].depth == @depth
}

pub spec fn Run.member_ids<Id: Key + Copy + Owned>(self, rows: [Row<Id>]) -> [Id] {
  if not @start <= @end <= rows.size { return [] }
  rows[@start..@end].filter(row => row.depth == @depth).map(row => row.id)
}

pub spec fn Run.has_member<Id: Key + Copy + Owned>(self, rows: [Row<Id>], id: Id) -> Bool {
  @end <= rows.size and any at in @start..@end { rows[at].depth == @depth and rows[at].id == id }
}

pub spec fn is_in_any(runs: [Run], at: Int) -> Bool {
  any run in runs { run.start <= at < run.end }
}

// The runs are in reading order, and no row is in two of them.
pub spec fn are_apart(runs: [Run]) -> Bool {
  every later in 0..runs.size {
    every earlier in 0..later { runs[earlier].end <= runs[later].start }
  }
}

pub proof fn whole_run_is_found<Id: Key + Copy + Owned>(
  rows: [Row<Id>],
  selection: [Id],
  run: Run,
  runs: [Run],
) {
  require run.is_whole(rows, selection), are_the_runs(runs, rows, selection)
  claim runs.has(run)
}
