// Shows that group together makes the same moves if a blocked run is left out of the selection.
import ../editing/request { Request }
import ../editing/rules { Move, are_the_moves }
import ../editing/runs { Run, are_apart, are_the_runs, is_carried, whole_run_is_found }
import ../editing/shape { has_no_repeats, position_of }
import ../outline { Row }

// The second list has every run of the first but this one.
pub spec fn lacks_only(runs: [Run], fewer: [Run], left_out: Run) -> Bool {
  (every run in runs { run == left_out or fewer.has(run) })
    and every run in fewer { run != left_out and runs.has(run) }
}

pub proof fn other_runs_remain(
  rows: [Row<Text>],
  selection: [Text],
  narrower: [Text],
  runs: [Run],
  fewer: [Run],
  left_out: Run,
) {
  require has_no_repeats(rows), runs.has(left_out)
  require are_the_runs(runs, rows, selection), are_the_runs(fewer, rows, narrower)
  require every id: Text {
    narrower.has(id)
      == (selection.has(id)
        and not is_carried(rows, left_out.member_ids(rows), position_of(rows, id)))
  }

  claim lacks_only(runs, fewer, left_out)

  spec members = left_out.member_ids(rows)
  prove every at, row in rows {
    members.has(row.id) == (left_out.start <= at < left_out.end and row.depth == left_out.depth)
  }

  prove every at in 0..rows.size {
    is_carried(rows, members, at) == (left_out.start <= at < left_out.end)
  }

  prove every at, row in rows {
    narrower.has(row.id) == (selection.has(row.id) and not left_out.start <= at < left_out.end)
  }

  prove every at in 0..rows.size {
    is_carried(rows, narrower, at)
      == (is_carried(rows, selection, at) and not left_out.start <= at < left_out.end)
  }

  prove every run in runs { run == left_out or fewer.has(run) } by {
    if run != left_out { whole_run_is_found(rows, narrower, run, fewer) }
  }
}

pub proof fn other_runs_keep_their_moves(
  whole: Request<Text>,
  narrower: Request<Text>,
  left_out: Run,
  one: [Move],
  other: [Move],
) {
  require whole.command is :group_together(_), narrower == Request { ..whole, runs: narrower.runs }
  require are_apart(whole.runs),
    are_apart(narrower.runs),
    every run in whole.runs { run.is_in(whole.rows) }
  require lacks_only(whole.runs, narrower.runs, left_out), whole.refusal(left_out) is not none
  require are_the_moves(one, whole, whole.runs), are_the_moves(other, narrower, narrower.runs)
  claim one == other

  // The anchor is never blocked, so it isn't the run that's left out.
  prove every run in narrower.runs { narrower.anchor(run) == whole.anchor(run) }
  prove every run in narrower.runs { narrower.refusal(run) == whole.refusal(run) }
  prove every move in one { other.has(move) }
  prove every move in other { one.has(move) }
}
