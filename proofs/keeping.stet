// Shows that the outline which a request asks for keeps the promises.
import ../editing/faults { are_new, new_ids_of }
import ../editing/promises {
  blocked_runs_keep_their_order, blocked_runs_stay_put, descendants_travel, group_keeps_order,
  indents_by_one_level, is_still, keeps_depth, keeps_parent, kinds_are_kept,
  later_siblings_are_adopted, others_are_left_alone,
}
import ../editing/request { Request }
import ../editing/runs { Run, is_carried, is_in_any }
import ../editing/shape { parent_of, position_of }
import ../outline { Blocked, Row }
import ./adopting
import ./gathering
import ./nesting { is_found, order_is_by_turn }
import ./placing { are_in_place }

pub proof fn promises_are_kept<Id: Key + Copy + Owned>(
  request: Request<Id>,
  selection: [Id],
  after: [Row<Id>],
  blocked: [Blocked<Id>],
) {
  require is_done(request, selection, after), request.is_report(blocked, request.runs)
  require are_new(new_ids_of(request.command), request.rows)
  require if request.command is :indent | :outdent(:adopt) { are_in_place(request, after) }

  spec before = request.rows
  claim blocked_runs_stay_put(before, after, blocked)
  claim blocked_runs_keep_their_order(before, after, selection, blocked)
  claim descendants_travel(before, after, selection)
  claim others_are_left_alone(before, after, selection, request.command is :outdent(:adopt))
  claim kinds_are_kept(before, after)
  claim match request.command {
    :indent => indents_by_one_level(before, after, selection, blocked)
    :outdent(:adopt) => later_siblings_are_adopted(before, after, selection)
    :group_together(id) => group_keeps_order(before, after, id)
    else => true
  }

  prove every run in request.runs {
    if request.refusal(run) is not none {
      every id in run.member_ids(before) {
        keeps_parent(before, after, id) and keeps_depth(before, after, id)
      }
    }
  } by {
    blocked_run_stays(request, selection, after, run)
  }

  prove every at, row in before {
    parent = parent_of(before, at)
    if is_carried(before, selection, parent) {
      position_of(after, row.id) >= 0
        and (keeps_parent(before, after, row.id) or position_of(after, before[parent].id) < 0)
    }
  } by {
    if is_carried(before, selection, parent_of(before, at)) {
      descendant_travels(request, selection, after, at)
    }
  }

  others_stay(request, selection, after)
  still_rows_keep_their_order(request, selection, after, blocked)
  match request.command {
    :indent => indent_is_one_level(request, selection, after, blocked)
    :outdent(:adopt) => adopting.adoptions_are_right(request, selection, after)
    :group_together(id) => gathering.order_is_kept(request, selection, after, id)
    else => {}
  }
}

spec fn is_done<Id: Key + Copy + Owned>(
  request: Request<Id>,
  selection: [Id],
  after: [Row<Id>],
) -> Bool {
  request.is_for(selection) and request.is_result(after) and request.has_parents(after)
}

// A row that isn't in a moving run keeps its depth, and its parent unless it's adopted.
proof fn row_stays<Id: Key + Copy + Owned>(
  request: Request<Id>,
  selection: [Id],
  after: [Row<Id>],
  at: Int,
) {
  require is_done(request, selection, after),
    0 <= at < request.rows.size,
    request.moving_run(at) is none
  claim keeps_depth(request.rows, after, request.rows[at].id)
  claim request.is_in_adoption(at) or keeps_parent(request.rows, after, request.rows[at].id)

  spec parent = parent_of(request.rows, at)
  is_found(request, after, at)
  prove request.moving_run(parent) is none
}

proof fn blocked_run_stays<Id: Key + Copy + Owned>(
  request: Request<Id>,
  selection: [Id],
  after: [Row<Id>],
  run: Run,
) {
  require is_done(request, selection, after),
    request.runs.has(run),
    request.refusal(run) is not none

  spec before = request.rows
  claim every id in run.member_ids(before) {
    keeps_parent(before, after, id) and keeps_depth(before, after, id)
  }

  prove every at in run.start..run.end {
    if before[at].depth == run.depth {
      keeps_parent(before, after, before[at].id) and keeps_depth(before, after, before[at].id)
    }
  } by {
    row_stays(request, selection, after, at)
    prove parent_of(before, at) == parent_of(before, run.start)

    // Whatever holds this run back would also hold back any run that could adopt it.
    prove not request.is_in_adoption(at)
  }
}

proof fn descendant_travels<Id: Key + Copy + Owned>(
  request: Request<Id>,
  selection: [Id],
  after: [Row<Id>],
  at: Int,
) {
  spec before = request.rows
  spec parent = parent_of(before, at)

  require is_done(request, selection, after), is_carried(before, selection, parent)

  claim position_of(after, before[at].id) >= 0
  claim keeps_parent(before, after, before[at].id) or position_of(after, before[parent].id) < 0

  prove is_in_any(request.runs, parent)
  prove request.moving_run(at) == request.moving_run(parent) and not request.is_moving_member(at)
  prove not request.is_in_adoption(at)
  is_found(request, after, at)
  if not request.is_dissolved(parent) { is_found(request, after, parent) }
}

proof fn others_stay<Id: Key + Copy + Owned>(
  request: Request<Id>,
  selection: [Id],
  after: [Row<Id>],
) {
  require is_done(request, selection, after)

  spec before = request.rows
  claim others_are_left_alone(before, after, selection, request.command is :outdent(:adopt))

  prove every at in 0..before.size {
    is_carried(before, selection, at) or request.moving_run(at) is none
  }

  prove every at, row in before {
    if request.moving_run(at) is none {
      keeps_depth(before, after, row.id)
        and (request.is_in_adoption(at) or keeps_parent(before, after, row.id))
    }
  } by {
    row_stays(request, selection, after, at)
  }

  unmoved_rows_keep_their_order(request, selection, after)
}

proof fn still_rows_keep_their_order<Id: Key + Copy + Owned>(
  request: Request<Id>,
  selection: [Id],
  after: [Row<Id>],
  blocked: [Blocked<Id>],
) {
  require is_done(request, selection, after), request.is_report(blocked, request.runs)

  spec before = request.rows
  claim blocked_runs_keep_their_order(before, after, selection, blocked)

  prove every at, row in before {
    if is_still(before, selection, blocked, at) { request.moving_run(at) is none }
  } by {
    prove every run in request.runs {
      if run.member_ids(before).has(row.id) { run.start <= at < run.end }
    }
  }

  unmoved_rows_keep_their_order(request, selection, after)
}

proof fn unmoved_rows_keep_their_order<Id: Key + Copy + Owned>(
  request: Request<Id>,
  selection: [Id],
  after: [Row<Id>],
) {
  require is_done(request, selection, after)
  claim every at in 0..request.rows.size {
    every earlier in 0..at {
      if request.moving_run(at) is none and request.moving_run(earlier) is none {
        request.position_in(after, earlier) < request.position_in(after, at)
      }
    }
  } by {
    // This step stays for callers' releases, whose ids may need it though Text and Int don't.
    order_is_by_turn(request, after, earlier, at)
  }
}

proof fn indent_is_one_level<Id: Key + Copy + Owned>(
  request: Request<Id>,
  selection: [Id],
  after: [Row<Id>],
  blocked: [Blocked<Id>],
) {
  require request.is_for(selection), request.command is :indent, are_in_place(request, after)
  require request.is_report(blocked, request.runs)
  claim indents_by_one_level(request.rows, after, selection, blocked)

  // If no run is reported, none was refused, so every selected row is in one that moves.
  if blocked.is_empty() {
    prove every run in request.runs { request.refusal(run) is none }
    prove every at, row in request.rows {
      if selection.has(row.id) {
        is_carried(request.rows, selection, at) and request.moving_run(at) is not none
      }
    }
  }
}
