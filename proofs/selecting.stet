// Shows that two selections which carry the same rows have the same runs.
import ../editing/runs { Run, are_the_runs, is_carried, whole_run_is_found }
import ../outline { Row }

pub proof fn same_runs(
  rows: [Row<Text>],
  one: [Text],
  other: [Text],
  runs: [Run],
  other_runs: [Run],
) {
  require are_the_runs(runs, rows, one), are_the_runs(other_runs, rows, other)
  require every at in 0..rows.size { is_carried(rows, one, at) == is_carried(rows, other, at) }
  claim runs == other_runs

  prove every run in runs { other_runs.has(run) } by {
    whole_run_is_found(rows, other, run, other_runs)
  }

  prove every run in other_runs { runs.has(run) }
}
