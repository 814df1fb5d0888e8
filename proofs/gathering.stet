// Shows what's in the group that group together makes.
import ../editing/promises { group_keeps_order }
import ../editing/request { Request }
import ../editing/shape { end_of, parent_of, position_of }
import ../outline { Row }

pub proof fn order_is_kept<Id: Key + Copy + Owned>(
  request: Request<Id>,
  selection: [Id],
  after: [Row<Id>],
  id: Id,
) {
  require is_gathering(request, selection, after), position_of(request.rows, id) < 0
  claim group_keeps_order(request.rows, after, id)

  spec group = position_of(after, id)
  if group >= 0 {
    moved_rows_keep_their_order(request, after)
    prove every now in group + 1..end_of(after, group) {
      request.moving_run(position_of(request.rows, after[now].id)) is not none
    } by {
      descendant_has_moved(request, selection, after, group, now)
    }
  }
}

spec fn is_gathering<Id: Key + Copy + Owned>(
  request: Request<Id>,
  selection: [Id],
  after: [Row<Id>],
) -> Bool {
  request.is_for(selection)
    and request.command is :group_together(_)
    and request.is_result(after)
    and request.has_parents(after)
}

// They all went to one gap and one depth, so only their old order parts them.
proof fn moved_rows_keep_their_order<Id: Key + Copy + Owned>(
  request: Request<Id>,
  after: [Row<Id>],
) {
  require request.command is :group_together(_), request.are_in_order(after)
  claim every later in 0..after.size {
    every earlier in 0..later {
      one = position_of(request.rows, after[earlier].id)
      other = position_of(request.rows, after[later].id)
      if request.moving_run(one) is not none and request.moving_run(other) is not none {
        one < other
      }
    }
  }
}

// A row that didn't move is still under its old parent, which didn't move either.
proof fn descendant_has_moved<Id: Key + Copy + Owned>(
  request: Request<Id>,
  selection: [Id],
  after: [Row<Id>],
  group: Int,
  now: Int,
) {
  require is_gathering(request, selection, after), 0 <= group < now < end_of(after, group)
  require position_of(request.rows, after[group].id) < 0

  spec was = position_of(request.rows, after[now].id)
  claim request.moving_run(was) is not none

  decreases now

  spec parent = parent_of(after, now)
  prove request.is_group(after, group)
  prove was >= 0 and request.position_in(after, was) == now
  prove parent >= group and request.has_parent(after, was)
  prove if request.moving_run(was) is none {
    request.moving_run(parent_of(request.rows, was)) is none
  }

  if parent > group {
    descendant_has_moved(request, selection, after, group, parent)
  }
}
