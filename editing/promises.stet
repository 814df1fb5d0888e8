// What a command must never do to an outline. These compare the rows before and after, and don't
// look at the commands' rules, so a mistake in a rule can't hide here too.
import ../outline { Blocked, Edit, Row }
import ./runs { is_carried }
import ./shape { copies, end_of, id_at, parent_of, position_of }
import ./stage { node_of }

// The new rows have the old ids, plus those that were added, less those that were removed.
pub spec fn nodes_add_up<Id: Key + Copy + Owned>(
  before: [Row<Id>],
  after: [Row<Id>],
  added: [Id],
  removed: [Id],
) -> Bool {
  every id: Id {
    copies(after, id) == copies(before, id) + added.count_of(id) - removed.count_of(id)
  }
}

// Each node of a blocked run has the parent and the depth that it had.
pub spec fn blocked_runs_stay_put<Id: Key + Copy + Owned>(
  before: [Row<Id>],
  after: [Row<Id>],
  blocked: [Blocked<Id>],
) -> Bool {
  every report in blocked {
    every id in report.run {
      keeps_parent(before, after, id) and keeps_depth(before, after, id)
    }
  }
}

// A blocked node never changes places with another, or with one that the selection doesn't carry.
pub spec fn blocked_runs_keep_their_order<Id: Key + Copy + Owned>(
  before: [Row<Id>],
  after: [Row<Id>],
  selection: [Id],
  blocked: [Blocked<Id>],
) -> Bool {
  every at, row in before {
    every earlier in 0..at {
      if is_still(before, selection, blocked, earlier)
          and is_still(before, selection, blocked, at) {
        position_of(after, before[earlier].id) < position_of(after, row.id)
      }
    }
  }
}

// The row wasn't asked to move, or is reported as blocked.
pub spec fn is_still<Id: Key + Copy + Owned>(
  rows: [Row<Id>],
  selection: [Id],
  blocked: [Blocked<Id>],
  at: Int,
) -> Bool {
  row = rows.get(at) else return false
  not is_carried(rows, selection, at) or any report in blocked { report.run.has(row.id) }
}

// A node with a selected ancestor stays under its parent, unless that parent is gone.
pub spec fn descendants_travel<Id: Key + Copy + Owned>(
  before: [Row<Id>],
  after: [Row<Id>],
  selection: [Id],
) -> Bool {
  every at, row in before {
    parent = parent_of(before, at)
    if is_carried(before, selection, parent) {
      position_of(after, row.id) >= 0
        and (keeps_parent(before, after, row.id) or position_of(after, before[parent].id) < 0)
    }
  }
}

// The nodes that aren't selected, and have no selected ancestor, keep their depths and their order.
// They keep their parents too, unless they may be adopted.
pub spec fn others_are_left_alone<Id: Key + Copy + Owned>(
  before: [Row<Id>],
  after: [Row<Id>],
  selection: [Id],
  may_adopt: Bool,
) -> Bool {
  every at, row in before {
    if not is_carried(before, selection, at) {
      keeps_depth(before, after, row.id)
        and (may_adopt or keeps_parent(before, after, row.id))
        and every earlier in 0..at {
          is_carried(before, selection, earlier)
            or position_of(after, before[earlier].id) < position_of(after, row.id)
        }
    }
  }
}

// Indenting moves a node by one level at most, however many of its ancestors are selected. If no
// run is blocked, every selected node does move.
pub spec fn indents_by_one_level<Id: Key + Copy + Owned>(
  before: [Row<Id>],
  after: [Row<Id>],
  selection: [Id],
  blocked: [Blocked<Id>],
) -> Bool {
  after.size == before.size and every at, row in before {
    levels = after[at].depth - row.depth
    levels == 1 or (levels == 0 and not (selection.has(row.id) and blocked.is_empty()))
  }
}

// After an outdent that adopts, a run that moved is beside its old parent, and its last node has
// the siblings that followed it. No other node that's left behind gets a new parent. The reading
// order is kept, so a position means the same node before and after.
pub spec fn later_siblings_are_adopted<Id: Key + Copy + Owned>(
  before: [Row<Id>],
  after: [Row<Id>],
  selection: [Id],
) -> Bool {
  every at in 0..before.size { has_parent_after_adoption(before, after, selection, at) }
}

pub spec fn has_parent_after_adoption<Id: Key + Copy + Owned>(
  before: [Row<Id>],
  after: [Row<Id>],
  selection: [Id],
  at: Int,
) -> Bool {
  parent = parent_of(before, at)
  if is_carried(before, selection, at) {
    is_outdented = has_risen(before, after, at) and not is_carried(before, selection, parent)
    parent_of(after, at) == if is_outdented { parent_of(after, parent) } else { parent }
  } else {
    sibling = last_selected_child(before, selection, parent, at)
    parent_of(after, at) == if has_risen(before, after, sibling) { sibling } else { parent }
  }
}

pub spec fn has_risen<Id: Key + Copy + Owned>(
  before: [Row<Id>],
  after: [Row<Id>],
  at: Int,
) -> Bool {
  before.get(at) is some(was) and after.get(at) is some(now) and now.depth < was.depth
}

// The last of the parent's selected children above the gap, or -1 if there's none.
pub spec fn last_selected_child<Id: Key + Copy + Owned>(
  rows: [Row<Id>],
  selection: [Id],
  parent: Int,
  gap: Int,
) -> Int {
  claim result == -1
    or (0 <= result < gap <= rows.size
      and parent_of(rows, result) == parent
      and selection.has(rows[result].id))
  claim if gap <= rows.size {
    every at in result + 1..gap {
      not (parent_of(rows, at) == parent and selection.has(rows[at].id))
    }
  }

  if gap <= 0 or gap > rows.size { return -1 }
  if parent_of(rows, gap - 1) == parent and selection.has(rows[gap - 1].id) { return gap - 1 }
  last_selected_child(rows, selection, parent, gap - 1)
}

// All the group's descendants are old nodes, and they read in the order that they had.
pub spec fn group_keeps_order<Id: Key + Copy + Owned>(
  before: [Row<Id>],
  after: [Row<Id>],
  id: Id,
) -> Bool {
  group = position_of(after, id)
  group < 0 or every later in group + 1..end_of(after, group) {
    was = position_of(before, after[later].id)
    was >= 0 and every earlier in group + 1..later { position_of(before, after[earlier].id) < was }
  }
}

pub spec fn all_honor<Id: Key + Copy + Owned>(
  after: [Row<Id>],
  limit: Int,
  before: [Row<Id>],
) -> Bool {
  every row in after { honors(row, limit, before) }
}

// The row is within the limit, or is no deeper than it was before.
pub spec fn honors<Id: Key + Copy + Owned>(row: Row<Id>, limit: Int, before: [Row<Id>]) -> Bool {
  row.depth <= limit or any was in before { was.id == row.id and row.depth <= was.depth }
}

// A node takes children if and only if it did before.
pub spec fn kinds_are_kept<Id: Key + Copy + Owned>(before: [Row<Id>], after: [Row<Id>]) -> Bool {
  every was in before {
    every row in after {
      if row.id == was.id { row.takes_children == was.takes_children }
    }
  }
}

pub spec fn keeps_parent<Id: Key + Copy + Owned>(
  before: [Row<Id>],
  after: [Row<Id>],
  id: Id,
) -> Bool {
  was = position_of(before, id)
  now = position_of(after, id)
  was >= 0
    and now >= 0
    and id_at(after, parent_of(after, now)) == id_at(before, parent_of(before, was))
}

pub spec fn keeps_depth<Id: Key + Copy + Owned>(
  before: [Row<Id>],
  after: [Row<Id>],
  id: Id,
) -> Bool {
  was = position_of(before, id)
  now = position_of(after, id)
  was >= 0 and now >= 0 and after[now].depth == before[was].depth
}

// No node has two edits. Those that remain come first, in the new reading order, and those that
// are gone follow, in the old one.
pub spec fn edits_take_turns<Id: Key + Copy + Owned>(
  before: [Row<Id>],
  after: [Row<Id>],
  edits: [Edit<Id>],
) -> Bool {
  every later in 0..edits.size {
    every earlier in 0..later {
      edit_turn(before, after, node_of(edits[earlier]))
        < edit_turn(before, after, node_of(edits[later]))
    }
  }
}

pub spec fn edit_turn<Id: Key + Copy + Owned>(before: [Row<Id>], after: [Row<Id>], id: Id) -> Int {
  if position_of(after, id) >= 0 {
    position_of(after, id)
  } else {
    after.size + position_of(before, id)
  }
}

pub spec fn blocked_runs_have_no_edits<Id: Key + Copy + Owned>(
  blocked: [Blocked<Id>],
  edits: [Edit<Id>],
) -> Bool {
  every report in blocked {
    every change in edits { not report.run.has(node_of(change)) }
  }
}

// Each edit's node is one of the selection's topmost, or is new, is gone or has a new parent.
pub spec fn others_have_no_edits<Id: Key + Copy + Owned>(
  before: [Row<Id>],
  after: [Row<Id>],
  selection: [Id],
  edits: [Edit<Id>],
) -> Bool {
  every change in edits {
    is_topmost(before, selection, position_of(before, node_of(change)))
      or not keeps_parent(before, after, node_of(change))
  }
}

pub spec fn is_topmost<Id: Key + Copy + Owned>(rows: [Row<Id>], selection: [Id], at: Int) -> Bool {
  is_carried(rows, selection, at) and not is_carried(rows, selection, parent_of(rows, at))
}
