// What the tests expect of any call. Its answer has to match the model's, and to keep the rules in
// NOTES.md, which are checked without the model's commands.
import outline { Command, Edit, Outcome, Outline, reverse_edits }
import ./model { Model, parts }

pub fn check_outcome(
  tree: Outline<Text>,
  selection: [Text],
  command: Command<Text>,
  depth_limit: Size?,
) {
  outcome = tree.apply(selection, command, depth_limit)
  var model = Model.new(tree.rows, depth_limit)
  expect tree.runs(selection) == model.runs(selection)
  model.apply(selection, command)
  expect outcome.outline.rows == model.rows()
  expect outcome.blocked == model.blocked
  expect outcome.added == model.added and outcome.removed == model.removed
  check_no_harm(tree, selection, command, depth_limit, outcome)
}

fn check_no_harm(
  tree: Outline<Text>,
  selection: [Text],
  command: Command<Text>,
  depth_limit: Size?,
  outcome: Outcome<Text>,
) {
  expect Outline.from_rows(outcome.outline.rows) succeeds
  expect Outline.from_nodes(outcome.outline.nodes()).rows == outcome.outline.rows
  expect (outcome.outline.ids() + outcome.removed).sorted() == (tree.ids() + outcome.added).sorted()
  expect outcome.removed.all(id => command is :dissolve and selection.has(id))
  if command is :indent | :outdent(:adopt) { expect outcome.outline.ids() == tree.ids() }

  before = Model.new(tree.rows, none)
  after = Model.new(outcome.outline.rows, none)
  for id in tree.ids() {
    if outcome.removed.has(id) { continue }
    if depth_limit is some(limit) { expect after.depth(id) <= max(limit, before.depth(id)) }
    if before.is_within(before.parent(id), selection)
        and not outcome.removed.has(before.parent(id)) {
      expect after.parent(id) == before.parent(id)
    }

    if outcome.blocked.any(blocked => blocked.run.has(id)) {
      expect after.parent(id) == before.parent(id) and after.depth(id) == before.depth(id)
    }
  }
}

pub fn check_edits(
  tree: Outline<Text>,
  selection: [Text],
  command: Command<Text>,
  depth_limit: Size?,
) {
  (outcome, edits) = tree.apply_with_edits(selection, command, depth_limit)
  expect outcome == tree.apply(selection, command, depth_limit)
  expect edits == Model.new(tree.rows, depth_limit).edits(selection, command)
  expect tree.replay(edits, depth_limit) == outcome.outline
  check_undo(tree, edits, outcome.outline, depth_limit)

  edited = Set.of(edits.map(change => parts(change).0))
  expect edited.size == edits.size
  expect outcome.blocked.all(blocked => not blocked.run.any(id => edited.has(id)))
  if command is :group_together(id) { check_group_together(tree, selection, id, depth_limit) }
}

// An undo always succeeds with no limit, and under any limit that the old outline was within.
pub fn check_undo(
  before: Outline<Text>,
  edits: [Edit<Text>],
  after: Outline<Text>,
  depth_limit: Size?,
) {
  undo = reverse_edits(edits)
  expect after.replay(undo) == before
  if depth_limit is some(limit) and before.rows.all(row => row.depth <= limit) {
    expect after.replay(undo, limit) == before
  }
}

// These are group together's own rules. None depends on where the model would put the group.
fn check_group_together(tree: Outline<Text>, selection: [Text], group: Str, depth_limit: Size?) {
  (outcome, edits) = tree.apply_with_edits(selection, :group_together(group), depth_limit)

  // There's one group at most. It isn't empty, and its nodes read in the order that they had.
  after = Model.new(outcome.outline.rows, none)
  inside = outcome.outline.ids().filter(id => id != group and after.is_within(id, [group]))
  expect outcome.added.size <= 1
  expect inside.is_empty() == outcome.added.is_empty()
  expect inside == tree.ids().filter(id => inside.has(id))

  // It's made exactly when group would make any, and for a single run the two are the same.
  apart = tree.apply(selection, :group(selection.map(id => "around {id}")), depth_limit)
  expect outcome.added.is_empty() == apart.added.is_empty()
  if tree.runs(selection).size == 1 {
    expect (outcome, edits) == tree.apply_with_edits(selection, :group([group]), depth_limit)
  }

  // A blocked run has no effect on the others.
  before = Model.new(tree.rows, none)
  for blocked in outcome.blocked {
    narrower = selection.filter(id => not before.is_within(id, blocked.run))
    (other, other_edits) = tree.apply_with_edits(narrower, :group_together(group), depth_limit)
    expect other.outline == outcome.outline and other_edits == edits
  }
}
