// What a command must never do to an outline. These compare the rows before and after, and don't
// look at the commands' rules, so a mistake in a rule can't hide here too.
import ../outline { Blocked, Row }
import ./runs { is_carried }
import ./shape { id_at, parent_of, position_of }

// Each node of a blocked run has the parent and the depth that it had.
pub spec fn blocked_runs_stay_put<Id: Key + Copy + Owned>(
  before: [Row<Id>],
  after: [Row<Id>],
  blocked: [Blocked<Id>],
) -> Bool {
  every report in blocked {
    every id in report.run {
      keeps_parent(before, after, id) and keeps_depth(before, after, id)
    }
  }
}

// A node with a selected ancestor stays under its parent, unless that parent is gone.
pub spec fn descendants_travel<Id: Key + Copy + Owned>(
  before: [Row<Id>],
  after: [Row<Id>],
  selection: [Id],
) -> Bool {
  every at, row in before {
    parent = parent_of(before, at)
    if is_carried(before, selection, parent) {
      position_of(after, row.id) >= 0
        and (keeps_parent(before, after, row.id) or position_of(after, before[parent].id) < 0)
    }
  }
}

// The nodes that aren't selected, and have no selected ancestor, keep their depths and their order.
// They keep their parents too, unless they may be adopted.
pub spec fn others_are_left_alone<Id: Key + Copy + Owned>(
  before: [Row<Id>],
  after: [Row<Id>],
  selection: [Id],
  may_adopt: Bool,
) -> Bool {
  every at, row in before {
    if not is_carried(before, selection, at) {
      keeps_depth(before, after, row.id)
        and (may_adopt or keeps_parent(before, after, row.id))
        and every earlier in 0..at {
          is_carried(before, selection, earlier)
            or position_of(after, before[earlier].id) < position_of(after, row.id)
        }
    }
  }
}

// A node takes children if and only if it did before.
pub spec fn kinds_are_kept<Id: Key + Copy + Owned>(before: [Row<Id>], after: [Row<Id>]) -> Bool {
  every was in before {
    every row in after {
      if row.id == was.id { row.takes_children == was.takes_children }
    }
  }
}

pub spec fn keeps_parent<Id: Key + Copy + Owned>(
  before: [Row<Id>],
  after: [Row<Id>],
  id: Id,
) -> Bool {
  was = position_of(before, id)
  now = position_of(after, id)
  was >= 0
    and now >= 0
    and id_at(after, parent_of(after, now)) == id_at(before, parent_of(before, was))
}

pub spec fn keeps_depth<Id: Key + Copy + Owned>(
  before: [Row<Id>],
  after: [Row<Id>],
  id: Id,
) -> Bool {
  was = position_of(before, id)
  now = position_of(after, id)
  was >= 0 and now >= 0 and after[now].depth == before[was].depth
}
