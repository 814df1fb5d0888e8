// Laws that compare two calls of the package.
import ./editing/runs { Run, are_the_runs, find_runs, is_carried, is_in_any }
import ./editing/shape { copies, one_copy_each, parent_of }
import ./outline { Command, Outline, Row }

// Selecting some of the selected nodes' descendants as well makes no difference to any command, and
// nor does the selection's order, or a repeat.
pub proof fn descendants_make_no_difference(
  tree: Outline<Text>,
  selection: [Text],
  wider: [Text],
  command: Command<Text>,
  depth_limit: Size?,
) {
  require every id in selection { wider.has(id) }
  require every id in wider {
    any at, row in tree.rows { row.id == id and is_carried(tree.rows, selection, at) }
  }

  spec outcome = tree.apply(selection, command, depth_limit)
  spec other = tree.apply(wider, command, depth_limit)
  claim if outcome succeeds and other succeeds { identical(other, outcome) }
  claim not (outcome succeeds and other fails _) and not (other succeeds and outcome fails _)

  one_copy_each(tree.rows)
  prove every at in 0..tree.rows.size {
    is_carried(tree.rows, wider, at) == is_carried(tree.rows, selection, at)
  }

  prove every id in wider { copies(tree.rows, id) > 0 }
  if find_runs(tree.rows, selection) returns runs
      and find_runs(tree.rows, wider) returns other_runs {
    same_runs(tree.rows, selection, wider, runs, other_runs)
  }
}

// The runs depend only on which rows are carried.
proof fn same_runs(rows: [Row<Text>], one: [Text], other: [Text], runs: [Run], other_runs: [Run]) {
  require are_the_runs(runs, rows, one), are_the_runs(other_runs, rows, other)
  require every at in 0..rows.size { is_carried(rows, one, at) == is_carried(rows, other, at) }
  claim runs == other_runs

  prove every run in runs { other_runs.has(run) } by { is_found(rows, one, other, run, other_runs) }
  prove every run in other_runs { runs.has(run) } by { is_found(rows, other, one, run, runs) }

  same_members_sorted(runs, other_runs, (a, b) => a.start < b.start)
}

proof fn is_found(rows: [Row<Text>], one: [Text], other: [Text], run: Run, other_runs: [Run]) {
  require run.is_whole(rows, one), are_the_runs(other_runs, rows, other)
  require every at in 0..rows.size { is_carried(rows, one, at) == is_carried(rows, other, at) }
  claim other_runs.has(run)

  prove is_carried(rows, one, run.start)
  prove is_in_any(other_runs, run.start)
  prove every found in other_runs {
    if found.start <= run.start < found.end { found == run }
  } by {
    prove every at in run.start..run.end { is_carried(rows, one, at) }
    prove every at in found.start..found.end { is_carried(rows, other, at) }
    prove found.depth == run.depth
    prove found.start == run.start
    prove if run.end < found.end { parent_of(rows, run.end) == parent_of(rows, run.start) }
    prove if found.end < run.end { parent_of(rows, found.end) == parent_of(rows, run.start) }
  }
}
