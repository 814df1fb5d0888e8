// Shows which parent each node has after an outdent that adopts.
import ../editing/promises {
  has_parent_after_adoption, has_risen, last_selected_child, later_siblings_are_adopted,
}
import ../editing/request { Request }
import ../editing/runs { is_carried, is_in_any }
import ../editing/shape { parent_of, room_has_a_parent }
import ../outline { Row }
import ./placing { are_in_place }

pub proof fn adoptions_are_right<Id: Key + Copy + Owned>(
  request: Request<Id>,
  selection: [Id],
  after: [Row<Id>],
) {
  require is_adoption(request, selection, after)
  claim later_siblings_are_adopted(request.rows, after, selection)

  prove every at in 0..request.rows.size {
    has_parent_after_adoption(request.rows, after, selection, at)
  } by {
    if is_carried(request.rows, selection, at) {
      carried_row_has_parent(request, selection, after, at)
    } else {
      other_row_has_parent(request, selection, after, at)
    }
  }
}

spec fn is_adoption<Id: Key + Copy + Owned>(
  request: Request<Id>,
  selection: [Id],
  after: [Row<Id>],
) -> Bool {
  request.is_for(selection) and request.command is :outdent(:adopt) and are_in_place(request, after)
}

proof fn carried_row_has_parent<Id: Key + Copy + Owned>(
  request: Request<Id>,
  selection: [Id],
  after: [Row<Id>],
  at: Int,
) {
  spec rows = request.rows
  spec parent = parent_of(rows, at)

  require is_adoption(request, selection, after), is_carried(rows, selection, at)

  claim has_parent_after_adoption(rows, after, selection, at)

  prove is_in_any(request.runs, at)
  if rows[at].depth > 0 { room_has_a_parent(rows, at, rows[at].depth) }
  if is_carried(rows, selection, parent) {
    prove every other in parent..at { request.moving_run(other) == request.moving_run(at) }
    prove every other in parent + 1..at { after[other].depth >= after[at].depth }
  } else if has_risen(rows, after, at) {
    // The row is now level with its old parent, and nothing between them is shallower.
    prove every other in parent..at { after[other].depth >= after[at].depth }
  } else {
    prove every other in parent + 1..at { after[other].depth >= rows[at].depth } by {
      if rows[other].depth == rows[at].depth { holds_back(request, selection, after, other, at) }
    }
  }
}

proof fn other_row_has_parent<Id: Key + Copy + Owned>(
  request: Request<Id>,
  selection: [Id],
  after: [Row<Id>],
  at: Int,
) {
  spec rows = request.rows
  spec parent = parent_of(rows, at)
  spec sibling = last_selected_child(rows, selection, parent, at)

  require is_adoption(request, selection, after), 0 <= at < rows.size
  require not is_carried(rows, selection, at)

  claim has_parent_after_adoption(rows, after, selection, at)

  prove after[at].depth == rows[at].depth
  if rows[at].depth > 0 { room_has_a_parent(rows, at, rows[at].depth) }
  if sibling >= 0 and rows[sibling].depth > 0 {
    room_has_a_parent(rows, sibling, rows[sibling].depth)
  }

  prove sibling < 0 or rows[sibling].depth == rows[at].depth

  // Only a selected sibling could have risen above this row's level.
  prove every other in max(parent, sibling) + 1..at { after[other].depth >= rows[at].depth } by {
    if rows[other].depth == rows[at].depth {
      prove parent_of(rows, other) == parent
      prove not is_carried(rows, selection, other)
    }
  }

  if sibling >= 0 and not has_risen(rows, after, sibling) {
    prove every other in parent + 1..sibling { after[other].depth >= rows[at].depth } by {
      if rows[other].depth == rows[at].depth {
        holds_back(request, selection, after, other, sibling)
      }
    }
  }
}

// If a selected node stays where it is, so do the siblings before it.
proof fn holds_back<Id: Key + Copy + Owned>(
  request: Request<Id>,
  selection: [Id],
  after: [Row<Id>],
  earlier: Int,
  at: Int,
) {
  spec rows = request.rows
  spec parent = parent_of(rows, at)

  require is_adoption(request, selection, after), not has_risen(rows, after, at)
  require is_carried(rows, selection, at), not is_carried(rows, selection, parent)
  require parent < earlier < at, rows[earlier].depth == rows[at].depth

  claim not has_risen(rows, after, earlier)

  prove is_in_any(request.runs, at) and parent_of(rows, earlier) == parent
  prove every run in request.runs {
    if run.start <= at < run.end or run.start <= earlier < run.end {
      run.depth == rows[at].depth and parent_of(rows, run.start) == parent
    }
  }
}
