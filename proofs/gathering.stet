// Shows what's in the group that group together makes, and that for one run it's the same as group.
import ../editing/promises { group_keeps_order }
import ../editing/request { Request }
import ../editing/rules { Move, are_the_moves, share_a_group }
import ../editing/shape { copies, end_of, parent_of, position_of }
import ../outline { Row }

// If any run moves then there's an anchor, which fits in its own group and so moves too.
pub proof fn anchor_moves<Id: Key + Copy + Owned>(request: Request<Id>, moves: [Move]) {
  require request.command is :group_together(_), are_the_moves(moves, request, request.runs)
  claim share_a_group(moves)

  // The prover can work these out, but only after a long search.
  if moves.first() is some(first) {
    prove request.anchor(first.run) is some(anchor)
      and request.runs.has(anchor)
      and request.refusal(anchor) is none
      and every move in moves { move.depth == anchor.depth + 1 }
  }
}

pub proof fn order_is_kept<Id: Key + Copy + Owned>(
  request: Request<Id>,
  selection: [Id],
  after: [Row<Id>],
  id: Id,
) {
  require is_gathering(request, selection, after), position_of(request.rows, id) < 0
  claim group_keeps_order(request.rows, after, id)

  spec group = position_of(after, id)
  if group >= 0 {
    moved_rows_keep_their_order(request, after)
    prove every now in group + 1..end_of(after, group) {
      request.moving_run(position_of(request.rows, after[now].id)) is not none
    } by {
      descendant_has_moved(request, selection, after, group, now)
    }
  }
}

spec fn is_gathering<Id: Key + Copy + Owned>(
  request: Request<Id>,
  selection: [Id],
  after: [Row<Id>],
) -> Bool {
  request.is_for(selection)
    and request.command is :group_together(_)
    and request.is_result(after)
    and request.has_parents(after)
}

// They all went to one gap and one depth, so only their old order parts them.
proof fn moved_rows_keep_their_order<Id: Key + Copy + Owned>(
  request: Request<Id>,
  after: [Row<Id>],
) {
  require request.command is :group_together(_), request.are_in_order(after)
  claim every later in 0..after.size {
    every earlier in 0..later {
      one = position_of(request.rows, after[earlier].id)
      other = position_of(request.rows, after[later].id)
      if request.moving_run(one) is not none and request.moving_run(other) is not none {
        one < other
      }
    }
  }
}

// A row that didn't move is still under its old parent, which didn't move either.
proof fn descendant_has_moved<Id: Key + Copy + Owned>(
  request: Request<Id>,
  selection: [Id],
  after: [Row<Id>],
  group: Int,
  now: Int,
) {
  require is_gathering(request, selection, after), 0 <= group < now < end_of(after, group)
  require position_of(request.rows, after[group].id) < 0

  spec was = position_of(request.rows, after[now].id)
  claim request.moving_run(was) is not none

  decreases now

  spec parent = parent_of(after, now)
  prove request.wants_group_at(after, group)
  prove was >= 0 and request.position_in(after, was) == now
  prove parent >= group and request.has_parent(after, was)
  prove if request.moving_run(was) is none {
    request.moving_run(parent_of(request.rows, was)) is none
  }

  if parent > group {
    descendant_has_moved(request, selection, after, group, parent)
  }
}

// Group together moves a run exactly when group does.
pub proof fn both_move_or_neither(
  together: Request<Text>,
  apart: Request<Text>,
  one: [Move],
  other: [Move],
) {
  require together.command is :group_together(_), apart.command is :group(_)
  require together == Request { ..apart, command: together.command }
  require every run in apart.runs { run.is_in(apart.rows) }
  require are_the_moves(one, together, together.runs), are_the_moves(other, apart, apart.runs)
  claim one.is_empty() == other.is_empty()

  // The first of the runs that group would move is the anchor, which fits in its own group.
  prove every run in apart.runs {
    (apart.refusal(run) is none) == not apart.is_too_deep(run, run.depth + 1)
  }
}

// The requests are for one run, and differ only in which command is to give it this group.
pub spec fn are_for_one_run(together: Request<Text>, apart: Request<Text>, id: Text) -> Bool {
  together.command == :group_together(id)
    and apart.command is :group(_)
    and together.rows == apart.rows
    and together.runs == apart.runs
    and together.depth_limit == apart.depth_limit
    and apart.runs.size == 1
    and apart.runs[0].is_in(apart.rows)
}

pub proof fn one_run_has_same_refusal(together: Request<Text>, apart: Request<Text>, id: Text) {
  require are_for_one_run(together, apart, id)
  claim every run in apart.runs { together.refusal(run) == apart.refusal(run) }
}

pub proof fn one_run_has_same_moves(
  together: Request<Text>,
  apart: Request<Text>,
  id: Text,
  one: [Move],
  other: [Move],
) {
  require are_for_one_run(together, apart, id)
  require are_the_moves(one, together, together.runs), are_the_moves(other, apart, apart.runs)
  claim one == other
}

pub proof fn one_run_has_same_rows(
  together: Request<Text>,
  apart: Request<Text>,
  id: Text,
  one: [Row<Text>],
  other: [Row<Text>],
) {
  require are_for_one_run(together, apart, id), together.is_result(one), apart.is_result(other)
  require every node: Text { copies(one, node) == copies(other, node) }
  claim one == other

  one_run_has_same_refusal(together, apart, id)
  prove every at: Int { together.moving_run(at) == apart.moving_run(at) }
  prove apart.is_result(one)
  prove every row in one { position_of(other, row.id) >= 0 } by { prove copies(one, row.id) > 0 }

  prove every row in other { position_of(one, row.id) >= 0 } by { prove copies(other, row.id) > 0 }

  first_rows_agree(apart, one, other, min(one.size, other.size))
  prove if one.size > other.size { position_of(other, one[other.size].id) < 0 }
  prove if other.size > one.size { position_of(one, other[one.size].id) < 0 }
}

// The order of the old rows, and the row that the group is above, leave one choice for each row.
proof fn first_rows_agree(
  request: Request<Text>,
  one: [Row<Text>],
  other: [Row<Text>],
  count: Int,
) {
  require request.command is :group(_), request.runs.size == 1
  require request.is_result(one), request.is_result(other), 0 <= count <= min(one.size, other.size)
  require every row in one { position_of(other, row.id) >= 0 }
  require every row in other { position_of(one, row.id) >= 0 }
  claim every at in 0..count { one[at] == other[at] }
  decreases count

  if count > 0 {
    spec at = count - 1
    first_rows_agree(request, one, other, at)
    prove position_of(other, one[at].id) >= at and position_of(one, other[at].id) >= at
    prove one[at].id == other[at].id
    prove one[at] == other[at]
  }
}
