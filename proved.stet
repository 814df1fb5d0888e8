// Laws that compare two calls of the package.
import ./editing/request { Request }
import ./editing/rules { Rules }
import ./editing/runs { find_runs, is_carried }
import ./editing/shape { position_of }
import ./editing/stage { stage_after }
import ./outline { Blocked, Command, Edit, Outline, reverse_edits }
import ./proofs/gathering
import ./proofs/omitting
import ./proofs/saving
import ./proofs/selecting
import ./proofs/undoing

// Selecting some of the selected nodes' descendants as well makes no difference to any command, and
// nor does the selection's order, or a repeat.
pub proof fn descendants_make_no_difference(
  tree: Outline<Text>,
  selection: [Text],
  wider: [Text],
  command: Command<Text>,
  depth_limit: Size?,
) {
  require every id in selection { wider.has(id) }
  require every id in wider {
    any at, row in tree.rows { row.id == id and is_carried(tree.rows, selection, at) }
  }

  spec outcome = tree.apply(selection, command, depth_limit)
  spec other = tree.apply(wider, command, depth_limit)
  claim if outcome succeeds and other succeeds { identical(other, outcome) }
  claim not (outcome succeeds and other fails _) and not (other succeeds and outcome fails _)

  // Both selections carry the same rows, so they have the same runs.
  prove every at in 0..tree.rows.size {
    is_carried(tree.rows, wider, at) == is_carried(tree.rows, selection, at)
  }

  if find_runs(tree.rows, selection) returns runs
      and find_runs(tree.rows, wider) returns other_runs {
    selecting.same_runs(tree.rows, selection, wider, runs, other_runs)
  }
}

// An outline that's saved as nodes reads back the same.
pub fn nodes_read_back(tree: Outline<Text>) -> Outline<Text> {
  claim succeeds and result.rows == tree.rows

  nodes = tree.nodes()
  proof saving.nodes_make_a_forest(tree.rows, nodes)
  read = Outline.from_nodes(nodes)
  prove every at in 0..tree.rows.size { read.rows[at] == tree.rows[at] } by {
    saving.next_row_is_the_same(tree.rows, nodes, read.rows, at)
  }

  read
}

// Asking for the edits makes no difference to the answer. This isn't a claim on apply_with_edits,
// since every caller's release would then have to prove it again.
pub proof fn edits_make_no_difference(
  tree: Outline<Text>,
  selection: [Text],
  command: Command<Text>,
  depth_limit: Size?,
) {
  spec outcome = tree.apply(selection, command, depth_limit)
  spec with_edits = tree.apply_with_edits(selection, command, depth_limit)
  claim if outcome succeeds and with_edits succeeds { identical(with_edits.0, outcome) }
  claim not (outcome succeeds and with_edits fails _)
    and not (with_edits succeeds and outcome fails _)
  claim if outcome fails fault and with_edits fails other { other == fault }
}

// If the selection is a single run, group together has the outcome and the edits of group with that
// id, or is refused in the same way.
pub proof fn one_run_is_grouped_alike(
  tree: Outline<Text>,
  selection: [Text],
  id: Text,
  depth_limit: Size?,
) {
  require tree.runs(selection) returns found and found.size == 1

  spec together = tree.apply_with_edits(selection, :group_together(id), depth_limit)
  spec apart = tree.apply_with_edits(selection, :group([id]), depth_limit)
  claim if together succeeds and apart succeeds { identical(together, apart) }
  claim not (together succeeds and apart fails _) and not (apart succeeds and together fails _)
  claim if together fails fault and apart fails other { other == fault }

  if find_runs(tree.rows, selection) returns runs {
    spec one = Request { rows: tree.rows, runs, command: :group_together(id), depth_limit }
    spec other = Request { ..one, command: :group([id]) }
    gathering.one_run_has_same_refusal(one, other, id)
    if tree.apply(selection, :group_together(id), depth_limit) returns outcome
        and tree.apply(selection, :group([id]), depth_limit) returns other_outcome {
      prove outcome.blocked == other_outcome.blocked
      prove outcome.added == other_outcome.added and outcome.removed == other_outcome.removed
      gathering.one_run_has_same_rows(
        one, other, id, outcome.outline.rows, other_outcome.outline.rows,
      )
    }

    spec rules = Rules.new(tree.rows, depth_limit)
    if rules.plan(runs, :group_together(id)) returns plan
        and rules.plan(runs, :group([id])) returns other_plan {
      gathering.one_run_has_same_moves(one, other, id, plan.moves, other_plan.moves)
    }
  }
}

// Group together makes its group exactly when group would make any.
pub proof fn group_is_made_if_any_run_fits(
  tree: Outline<Text>,
  selection: [Text],
  id: Text,
  new_ids: List<Text>,
  depth_limit: Size?,
) {
  spec together = tree.apply(selection, :group_together(id), depth_limit)
  spec apart = tree.apply(selection, :group(new_ids), depth_limit)
  claim if together succeeds and apart succeeds {
    together.added.is_empty() == apart.added.is_empty()
  }

  if find_runs(tree.rows, selection) returns runs {
    spec one = Request { rows: tree.rows, runs, command: :group_together(id), depth_limit }
    spec other = Request { ..one, command: :group(new_ids) }
    spec rules = Rules.new(tree.rows, depth_limit)
    if rules.plan(runs, :group_together(id)) returns plan
        and rules.plan(runs, :group(new_ids)) returns other_plan {
      gathering.both_move_or_neither(one, other, plan.moves, other_plan.moves)
    }
  }
}

// In group together, leaving a blocked run and all that's under it out of the selection makes no
// difference to the outline or the edits.
pub proof fn blocked_run_makes_no_difference(
  tree: Outline<Text>,
  selection: [Text],
  blocked: Blocked<Text>,
  narrower: [Text],
  id: Text,
  depth_limit: Size?,
) {
  require tree.apply(selection, :group_together(id), depth_limit) returns outcome
    and outcome.blocked.has(blocked)
  require every node: Text {
    narrower.has(node)
      == (selection.has(node)
        and not is_carried(tree.rows, blocked.run, position_of(tree.rows, node)))
  }

  spec whole = tree.apply_with_edits(selection, :group_together(id), depth_limit)
  spec other = tree.apply_with_edits(narrower, :group_together(id), depth_limit)
  claim not (other fails _)
  claim if whole succeeds and other succeeds {
    other.0.outline.rows == whole.0.outline.rows and other.1 == whole.1
  }

  if find_runs(tree.rows, selection) returns runs
      and find_runs(tree.rows, narrower) returns other_runs {
    spec request = Request { rows: tree.rows, runs, command: :group_together(id), depth_limit }
    spec rules = Rules.new(tree.rows, depth_limit)
    if rules.plan(runs, :group_together(id)) returns plan
        and rules.plan(other_runs, :group_together(id)) returns other_plan {
      spec left_out = runs.first_where(
        run => request.refusal(run) is not none and run.member_ids(tree.rows) == blocked.run
      )

      // The blocked run is among them. Without this step, the proof needs a long search.
      prove left_out is not none
      if left_out is some(run) {
        omitting.other_runs_remain(tree.rows, selection, narrower, runs, other_runs, run)
        omitting.other_runs_keep_their_moves(
          request,
          Request { ..request, runs: other_runs },
          run,
          plan.moves,
          other_plan.moves,
        )
      }

      // The outline and the edits depend only on the moves.
      prove plan.moves == other_plan.moves
    }
  }
}

// Replaying a command's edits on the old outline, under the same limit, gives exactly the new one.
pub fn edits_replay_command(
  tree: Outline<Text>,
  selection: [Text],
  command: Command<Text>,
  depth_limit: Size?,
) -> Bool {
  claim succeeds and result

  (outcome, edits) = tree.apply_with_edits(selection, command, depth_limit) catch _ { return true }
  spec last = stage_after(tree.rows, edits)
  prove every other: Outline<Text> {
    if last.is_shown_by(other.rows) { other.rows == outcome.outline.rows }
  } by {
    undoing.only_one_outline(last, other.rows, outcome.outline.rows)
  }

  tree.replay(edits, depth_limit).rows == outcome.outline.rows
}

// After any replay that succeeds, the reversed edits give back the outline that it began with. They
// do so with no limit, and under any limit that the outline was within.
pub fn reversed_edits_undo(
  tree: Outline<Text>,
  edits: [Edit<Text>],
  depth_limit: Size?,
  undo_limit: Size?,
) -> Bool {
  claim succeeds and result

  if undo_limit is some(limit) and tree.rows.any(row => row.depth > limit) { return true }
  edited = tree.replay(edits, depth_limit) catch _ { return true }
  undo = reverse_edits(edits)
  proof undoing.leads_only_back(tree.rows, edits, edited.rows, undo)
  edited.replay(undo, undo_limit).rows == tree.rows
}

// If an outline was within the limit, then straight after any command, undoing under that limit
// gives it back.
pub fn reversed_edits_undo_command(
  tree: Outline<Text>,
  selection: [Text],
  command: Command<Text>,
  depth_limit: Size?,
) -> Bool {
  claim succeeds and result

  if depth_limit is some(limit) and tree.rows.any(row => row.depth > limit) { return true }
  (outcome, edits) = tree.apply_with_edits(selection, command, depth_limit) catch _ { return true }
  undo = reverse_edits(edits)
  proof undoing.leads_only_back(tree.rows, edits, outcome.outline.rows, undo)
  outcome.outline.replay(undo, depth_limit).rows == tree.rows
}
