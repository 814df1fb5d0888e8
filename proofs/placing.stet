// Shows that the rewrites, given the rules' moves, make the outline that was asked for.
import ../editing/faults { are_new, new_ids_of }
import ../editing/promises { nodes_add_up }
import ../editing/request { Request }
import ../editing/rewrite {
  are_dissolved, are_gathered, are_grouped, are_members, are_relocated, are_rewritten, are_shifted,
  turn_of,
}
import ../editing/rules { Move, are_the_moves }
import ../editing/runs { are_apart }
import ../editing/shape { are_in_reading_order, copies, has_no_repeats, position_of }
import ../outline { Row }

pub proof fn result_is_as_asked<Id: Key + Copy + Owned>(
  request: Request<Id>,
  moves: [Move],
  after: [Row<Id>],
  added: [Id],
  removed: [Id],
) {
  require are_ready(request, moves), are_new(new_ids_of(request.command), request.rows)
  require are_rewritten(after, request.rows, moves, request.command, added)
  require nodes_add_up(request.rows, after, added, removed)
  require added.is_prefix_of(new_ids_of(request.command))
  require removed.is_empty() or request.command is :dissolve
  require are_members(removed, request.rows, moves)

  claim request.is_result(after)
  claim are_in_reading_order(added, after)
  claim if request.command is :indent | :outdent(:adopt) { are_in_place(request, after) }

  counts_leave_no_repeats(request.rows, after, added)
  prove every at, row in request.rows {
    request.is_dissolved(at) or position_of(after, row.id) >= 0
  } by {
    prove copies(request.rows, row.id) > 0
  }

  match request.command {
    :indent | :outdent(:adopt) => shifting_is_right(request, moves, after)
    :outdent(:stay) | :move_up | :move_down | :move_to(_) =>
      relocating_is_right(request, moves, after)
    :group(_) => grouping_is_right(request, moves, after, added)
    :group_together(id) => gathering_is_right(request, moves, after, id)
    :dissolve => dissolving_is_right(request, moves, after)
  }
}

// "No id twice" is written as has_no_repeats. But the rewrites count each id's copies, since that
// also shows that none is lost, and this is the one place where their counts are turned back.
proof fn counts_leave_no_repeats<Id: Key + Copy + Owned>(
  before: [Row<Id>],
  after: [Row<Id>],
  added: [Id],
) {
  require has_no_repeats(before), are_new(added, before)
  require every id: Id { copies(after, id) <= copies(before, id) + added.count_of(id) }
  claim has_no_repeats(after)

  prove every id: Id { copies(before, id) <= 1 }
  prove every id: Id { copies(after, id) <= 1 }
  prove every later in 0..after.size {
    every earlier in 0..later { after[earlier].id != after[later].id }
  } by {
    spec id = after[later].id
    prove copies(after, id) == copies(after[..later], id) + copies(after[later..], id)
  }
}

// Each row is at the position that it had.
pub spec fn are_in_place<Id: Key + Copy + Owned>(request: Request<Id>, after: [Row<Id>]) -> Bool {
  after.size == request.rows.size and every at, row in after { request.is_placed(row, at) }
}

spec fn are_ready<Id: Key + Copy + Owned>(request: Request<Id>, moves: [Move]) -> Bool {
  has_no_repeats(request.rows)
    and are_apart(request.runs)
    and (every run in request.runs { run.is_in(request.rows) })
    and are_the_moves(moves, request, request.runs)
}

proof fn shifting_is_right<Id: Key + Copy + Owned>(
  request: Request<Id>,
  moves: [Move],
  after: [Row<Id>],
) {
  require are_ready(request, moves), request.command is :indent | :outdent(:adopt)
  require are_shifted(after, request.rows, moves)
  claim request.are_placed(after) and request.are_in_order(after) and are_in_place(request, after)
}

proof fn relocating_is_right<Id: Key + Copy + Owned>(
  request: Request<Id>,
  moves: [Move],
  after: [Row<Id>],
) {
  require are_ready(request, moves),
    request.command is :outdent(:stay) | :move_up | :move_down | :move_to(_)
  require are_relocated(after, request.rows, moves)
  claim request.are_placed(after) and request.are_in_order(after)

  prove every row in after {
    was = position_of(request.rows, row.id)
    request.is_placed(row, was) and turn_of(moves, was) == request.turn(was)
  }
}

proof fn grouping_is_right<Id: Key + Copy + Owned>(
  request: Request<Id>,
  moves: [Move],
  after: [Row<Id>],
  added: [Id],
) {
  require are_ready(request, moves), request.command is :group(_)
  require are_grouped(after, request.rows, moves, added), has_no_repeats(after)
  require every id in added { position_of(request.rows, id) < 0 }
  claim request.are_placed(after) and request.are_in_order(after) and request.has_every_group(after)
  claim are_in_reading_order(added, after)

  prove every index, move in moves {
    request.group_for(move.run) is some(group)
      and request.position_of_group(after, group) == move.run.start + index
  }

  prove every index, id in added { position_of(after, id) == moves[index].run.start + index }
}

proof fn gathering_is_right<Id: Key + Copy + Owned>(
  request: Request<Id>,
  moves: [Move],
  after: [Row<Id>],
  id: Id,
) {
  require are_ready(request, moves), request.command is :group_together(_)
  require are_gathered(after, request.rows, moves, id), has_no_repeats(after)
  require position_of(request.rows, id) < 0
  claim request.are_placed(after) and request.are_in_order(after) and request.has_every_group(after)

  prove every move in moves { request.group_for(move.run)?.first == some(moves[0].run) }
  prove every row in after {
    was = position_of(request.rows, row.id)
    row.id == id or (request.is_placed(row, was) and turn_of(moves, was) == request.turn(was))
  }
}

proof fn dissolving_is_right<Id: Key + Copy + Owned>(
  request: Request<Id>,
  moves: [Move],
  after: [Row<Id>],
) {
  require are_ready(request, moves), request.command is :dissolve
  require are_dissolved(after, request.rows, moves)
  claim request.are_placed(after) and request.are_in_order(after)
}
