// Shows that rows at the right depths, in the right order, have the right parents, and so nest.
import ../editing/request { Group, Request }
import ../editing/runs { Run, is_carried }
import ../editing/shape { has_no_repeats, has_room, is_nested, position_of, room_has_a_parent }
import ../outline { Row }
import ./placing { are_in_place }

pub proof fn parents_are_right<Id: Key + Copy + Owned>(
  request: Request<Id>,
  selection: [Id],
  after: [Row<Id>],
) {
  require request.is_for(selection), request.is_result(after)
  require if request.command is :outdent(:adopt) { are_in_place(request, after) }
  claim request.has_parents(after)
  claim is_nested(after)

  prove every at in 0..request.rows.size {
    if has_known_parent(request, at) {
      request.has_parent(after, at) and fits_in(request, after, at)
    }
  } by {
    parent_is_right(request, selection, after, at)
  }

  if request.command is :outdent(:adopt) {
    prove every at, row in after { has_room(after, at, row.depth) } by {
      adopting_leaves_room(request, selection, after, at)
    }
  } else {
    prove every now, row in after { has_room(after, now, row.depth) } by {
      if not request.is_placed(row, position_of(request.rows, row.id)) {
        prove every run in request.runs {
          if request.group_for(run) is some(group)
              and now == request.position_of_group(after, group) {
            has_room(after, now, row.depth)
          }
        }
      }
    }
  }
}

// The row after an outdented run is either shallower than the run was, or is adopted by it.
proof fn adopting_leaves_room<Id: Key + Copy + Owned>(
  request: Request<Id>,
  selection: [Id],
  after: [Row<Id>],
  at: Int,
) {
  require request.is_for(selection), request.command is :outdent(:adopt)
  require are_in_place(request, after), 0 <= at < after.size
  claim has_room(after, at, after[at].depth)
}

spec fn has_known_parent<Id: Key + Copy + Owned>(request: Request<Id>, at: Int) -> Bool {
  0 <= at < request.rows.size and not request.is_dissolved(at) and not request.is_in_adoption(at)
}

// There's room for the row where it is now, and for the group that it's a member of.
spec fn fits_in<Id: Key + Copy + Owned>(request: Request<Id>, after: [Row<Id>], at: Int) -> Bool {
  has_room(after, request.position_in(after, at), request.depth_after(at))
    and if request.moving_run(at) is some(run)
        and request.group_for(run) is some(group)
        and at == group.first.start {
          has_room(after, request.position_of_group(after, group), group.depth)
        }
}

// The row's new depth, or its group's if it's a member of one.
spec fn outer_depth<Id: Key + Copy + Owned>(request: Request<Id>, at: Int) -> Int {
  request.depth_after(at) - Int(makes_groups(request) and request.is_moving_member(at))
}

spec fn makes_groups<Id: Key + Copy + Owned>(request: Request<Id>) -> Bool {
  request.command is :group(_) | :group_together(_)
}

// The parent is above the row and one level up, and nothing between them is shallower than the row.
proof fn parent_is_right<Id: Key + Copy + Owned>(
  request: Request<Id>,
  selection: [Id],
  after: [Row<Id>],
  at: Int,
) {
  require request.is_for(selection), request.is_result(after), has_known_parent(request, at)
  claim request.has_parent(after, at) and fits_in(request, after, at)

  spec parent = request.parent_after(at)
  spec top = request.position_in(after, parent)
  parent_comes_first(request, selection, at)
  is_found(request, after, at)
  if parent >= 0 {
    is_found(request, after, parent)
    order_is_by_turn(request, after, parent, at)
  }

  prove every now in top + 1..request.position_in(after, at) {
    after[now].depth >= outer_depth(request, at)
  } by {
    spec other = stands_for(request, after, now)
    row_stands_for(request, selection, after, now)
    order_is_by_turn(request, after, other, at)
    if parent >= 0 { order_is_by_turn(request, after, parent, other) }
    if other != at { nothing_comes_between(request, selection, at, other) }
  }

  if request.moving_run(at) is some(run)
      and request.group_for(run) is some(group)
      and request.is_moving_member(at) {
    group_is_parent(request, selection, after, group, at)
  }
}

// Only rows of its own runs come between a group and one of its members.
proof fn group_is_parent<Id: Key + Copy + Owned>(
  request: Request<Id>,
  selection: [Id],
  after: [Row<Id>],
  group: Group,
  at: Int,
) {
  require request.is_for(selection), request.is_result(after), request.is_moving_member(at)
  require request.moving_run(at) is some(run) and request.group_for(run) == group

  spec top = request.position_of_group(after, group)
  claim 0 <= top < request.position_in(after, at)
  claim every now in top + 1..request.position_in(after, at) { after[now].depth > group.depth }

  spec first = group.first
  prove request.moving_run(first.start) == first and first.start <= at
  order_is_by_turn(request, after, first.start, at)
  is_found(request, after, at)
  is_found(request, after, first.start)
  prove every now in top + 1..request.position_in(after, at) { after[now].depth > group.depth } by {
    spec other = stands_for(request, after, now)
    row_stands_for(request, selection, after, now)
    order_is_by_turn(request, after, other, at)
    order_is_by_turn(request, after, first.start, other)
    prove request.moving_run(other) is some(its_run) and request.group_for(its_run) == group
  }
}

// The old row that's at this position now, or that's just below it if a group is there.
spec fn stands_for<Id: Key + Copy + Owned>(
  request: Request<Id>,
  after: [Row<Id>],
  now: Int,
) -> Int {
  row = after.get(now) else return -1
  if position_of(request.rows, row.id) >= 0 { return position_of(request.rows, row.id) }
  next = after.get(now + 1) else return -1
  position_of(request.rows, next.id)
}

proof fn row_stands_for<Id: Key + Copy + Owned>(
  request: Request<Id>,
  selection: [Id],
  after: [Row<Id>],
  now: Int,
) {
  require request.is_for(selection), request.is_result(after), 0 <= now < after.size

  spec at = stands_for(request, after, now)
  claim 0 <= at < request.rows.size and not request.is_dissolved(at)
  claim if request.position_in(after, at) == now {
    after[now].depth == request.depth_after(at)
  } else {
    request.position_in(after, at) == now + 1
      and position_of(request.rows, after[now].id) < 0
      and after[now].depth == outer_depth(request, at)
      and request.moving_run(at) is some(run)
      and run.start == at
  }
}

// A row that isn't dissolved is in the result, at the depth that it should have.
pub proof fn is_found<Id: Key + Copy + Owned>(request: Request<Id>, after: [Row<Id>], at: Int) {
  require has_no_repeats(request.rows),
    request.is_result(after),
    0 <= at < request.rows.size,
    not request.is_dissolved(at)

  spec now = request.position_in(after, at)
  claim 0 <= now < after.size and position_of(request.rows, after[now].id) == at
  claim request.is_placed(after[now], at)
}

pub proof fn order_is_by_turn<Id: Key + Copy + Owned>(
  request: Request<Id>,
  after: [Row<Id>],
  one: Int,
  other: Int,
) {
  require has_no_repeats(request.rows), request.is_result(after)
  require 0 <= one < request.rows.size, not request.is_dissolved(one)
  require 0 <= other < request.rows.size, not request.is_dissolved(other)
  claim (request.position_in(after, one) < request.position_in(after, other))
    == request.turn(one).precedes(request.turn(other))
  claim (request.position_in(after, other) < request.position_in(after, one))
    == request.turn(other).precedes(request.turn(one))
}

proof fn parent_comes_first<Id: Key + Copy + Owned>(
  request: Request<Id>,
  selection: [Id],
  at: Int,
) {
  require request.is_for(selection), has_known_parent(request, at)

  spec parent = request.parent_after(at)
  claim if parent < 0 {
    parent == -1 and outer_depth(request, at) == 0
  } else {
    parent < request.rows.size
      and not request.is_dissolved(parent)
      and request.rows[parent].takes_children
      and request.depth_after(parent) == outer_depth(request, at) - 1
      and request.turn(parent).precedes(request.turn(at))
  }

  if request.rows[at].depth > 0 { room_has_a_parent(request.rows, at, request.rows[at].depth) }
  if request.moving_run(at) is some(run) and request.command is not :outdent(:adopt) {
    lands_well(request, selection, run)
  }
}

// No row that ends up between a row and its new parent is shallower than that row.
proof fn nothing_comes_between<Id: Key + Copy + Owned>(
  request: Request<Id>,
  selection: [Id],
  at: Int,
  other: Int,
) {
  require request.is_for(selection), has_known_parent(request, at)
  require 0 <= other < request.rows.size, not request.is_dissolved(other)

  spec parent = request.parent_after(at)

  require parent < 0 or request.turn(parent).precedes(request.turn(other))
  require request.turn(other).precedes(request.turn(at))

  claim outer_depth(request, other) >= outer_depth(request, at)

  parent_comes_first(request, selection, at)
  prove request.moving_run(parent) is none or request.moving_run(parent) == request.moving_run(at)
  if request.command is not :outdent(:adopt) {
    if request.moving_run(at) is some(run) { lands_well(request, selection, run) }
    if request.moving_run(other) is some(run) { lands_well(request, selection, run) }
  }
}

// The run lands between two children of its new parent, which takes children and doesn't move.
proof fn lands_well<Id: Key + Copy + Owned>(request: Request<Id>, selection: [Id], run: Run) {
  require request.is_for(selection), request.command is not :outdent(:adopt)
  require request.runs.has(run), request.refusal(run) is none

  spec rows = request.rows
  spec parent = request.new_parent(run)
  spec gap = request.new_gap(run)
  spec depth = request.new_depth(run) - Int(makes_groups(request))
  claim -1 <= parent < gap <= rows.size and request.moving_run(parent) is none
  claim if parent < 0 {
    depth == 0
  } else {
    rows[parent].depth == depth - 1 and rows[parent].takes_children
  }

  claim every at in parent + 1..gap { rows[at].depth >= depth }
  claim gap == rows.size or rows[gap].depth <= depth

  // A group goes where its anchor is.
  if request.anchor(run) is some(anchor) {
    prove anchor.is_whole(rows, selection)
    if anchor.depth > 0 { room_has_a_parent(rows, anchor.start, anchor.depth) }
  } else {
    prove run.is_whole(rows, selection)
    if run.depth > 0 { room_has_a_parent(rows, run.start, run.depth) }
  }

  // The new parent stays where it is, since a run is as long as it can be and has no selected
  // ancestor. A place may be under a selected node, but then that node's run is blocked.
  prove if request.command is not :move_to(_) { not is_carried(rows, selection, parent) }
}
