// Shows that a command leaves what find_edits needs, and that a blocked run gets no edits.
import ../editing/changes { is_moved_member, is_rearranged, stays }
import ../editing/promises { blocked_runs_stay_put, is_topmost, kinds_are_kept }
import ../editing/request { Request }
import ../editing/rules { Move, are_the_moves }
import ../editing/shape { is_nested, parent_of, position_of }
import ../outline { Blocked, Row }
import ./nesting { order_is_by_turn }

pub proof fn command_rearranges<Id: Key + Copy + Owned>(
  request: Request<Id>,
  selection: [Id],
  moves: [Move],
  after: [Row<Id>],
) {
  spec before = request.rows

  require request.is_for(selection), are_the_moves(moves, request, request.runs)
  require request.is_result(after), is_nested(after), kinds_are_kept(before, after)

  claim is_rearranged(before, after, moves)
  claim every at in 0..before.size {
    if is_moved_member(before, moves, at) { is_topmost(before, selection, at) }
  }

  members_agree(request, selection, moves)
  prove every at in 0..before.size {
    if request.is_moving_member(at) { is_topmost(before, selection, at) }
  } by {
    if request.moving_run(at) is some(run) {
      prove parent_of(before, at) == parent_of(before, run.start)
    }
  }

  prove every at, row in before {
    every earlier in 0..at {
      if parent_of(before, earlier) == parent_of(before, at)
          and not request.is_moving_member(earlier)
          and not request.is_moving_member(at) {
        position_of(after, before[earlier].id) < position_of(after, row.id)
      }
    }
  } by {
    siblings_move_together(request, selection, earlier, at)
    siblings_move_together(request, selection, at, earlier)
    order_is_by_turn(request, after, earlier, at)
  }
}

proof fn members_agree<Id: Key + Copy + Owned>(
  request: Request<Id>,
  selection: [Id],
  moves: [Move],
) {
  require request.is_for(selection), are_the_moves(moves, request, request.runs)
  claim every at in 0..request.rows.size {
    is_moved_member(request.rows, moves, at) == request.is_moving_member(at)
  }
}

// The siblings of a member's descendant are in the same run.
proof fn siblings_move_together<Id: Key + Copy + Owned>(
  request: Request<Id>,
  selection: [Id],
  one: Int,
  other: Int,
) {
  require request.is_for(selection), 0 <= one < request.rows.size, 0 <= other < request.rows.size
  require parent_of(request.rows, one) == parent_of(request.rows, other),
    not request.is_moving_member(one)
  claim if request.moving_run(one) is some(run) { request.moving_run(other) == run }
}

pub proof fn blocked_nodes_stay<Id: Key + Copy + Owned>(
  request: Request<Id>,
  selection: [Id],
  moves: [Move],
  after: [Row<Id>],
  blocked: [Blocked<Id>],
) {
  spec before = request.rows

  require request.is_for(selection), are_the_moves(moves, request, request.runs)
  require request.is_report(blocked, request.runs), blocked_runs_stay_put(before, after, blocked)

  claim every report in blocked {
    every id in report.run { stays(before, after, moves, id) }
  }

  prove every run in request.runs {
    if request.refusal(run) is not none {
      every id in run.member_ids(before) {
        not is_moved_member(before, moves, position_of(before, id))
      }
    }
  }
}
