// Tries every command on every small outline, and on larger generated ones. Each outcome has to
// match the model's, and to keep the rules in NOTES.md, which are checked without the model's
// edits.
import outline { Command, Outcome, Outline, Place, Reason, Row, reverse_edits }
import random
import ./model { Model, parts }

fn places(ids: [Text]) -> List<Place<Text>> {
  var all: List<Place<Text>> = [:top, :bottom]
  for id in ids {
    all.extend([:before(id), :after(id), :first_in(id), :last_in(id)])
  }

  all
}

fn commands(places: [Place<Text>], new_ids: [Text], new_id: Str) -> List<Command<Text>> {
  var all: List<Command<Text>> = [:indent, :outdent(:stay), :outdent(:adopt), :move_up, :move_down]
  all.extend([:group(new_ids), :group_together(new_id), :dissolve])
  for place in places { all.push(:move_to(place)) }
  all
}

fn check(tree: Outline<Text>, selection: [Text], command: Command<Text>, depth_limit: Size?) {
  outcome = tree.apply(selection, command, depth_limit)
  var model = Model.new(tree.rows, depth_limit)
  expect tree.runs(selection) == model.runs(selection)
  model.apply(selection, command)
  expect outcome.outline.rows == model.rows()
  expect outcome.blocked == model.blocked
  expect outcome.added == model.added and outcome.removed == model.removed
  check_no_harm(tree, selection, command, depth_limit, outcome)
}

fn check_edits(tree: Outline<Text>, selection: [Text], command: Command<Text>, depth_limit: Size?) {
  (outcome, edits) = tree.apply_with_edits(selection, command, depth_limit)
  expect outcome == tree.apply(selection, command, depth_limit)
  expect edits == Model.new(tree.rows, depth_limit).edits(selection, command)

  expect tree.replay(edits, depth_limit) == outcome.outline
  expect outcome.outline.replay(reverse_edits(edits)) == tree
  if depth_limit is some(limit) and tree.rows.all(row => row.depth <= limit) {
    expect outcome.outline.replay(reverse_edits(edits), limit) == tree
  }

  edited = Set.of(edits.map(change => parts(change).0))
  expect edited.size == edits.size
  expect outcome.blocked.all(blocked => not blocked.run.any(id => edited.has(id)))
  if command is :group_together(id) { check_together(tree, selection, id, depth_limit) }
  if command is :group_together(id) and tree.runs(selection).size == 1 {
    expect (outcome, edits) == tree.apply_with_edits(selection, :group([id]), depth_limit)
  }
}

// These compare one call with another, so they don't depend on where the rules put the group.
fn check_together(tree: Outline<Text>, selection: [Text], id: Str, depth_limit: Size?) {
  (outcome, edits) = tree.apply_with_edits(selection, :group_together(id), depth_limit)
  apart = tree.apply(selection, :group(selection.map(node => "around {node}")), depth_limit)
  expect outcome.added.is_empty() == apart.added.is_empty()

  model = Model.new(tree.rows, none)
  for blocked in outcome.blocked {
    narrower = selection.filter(node => not model.is_within(node, blocked.run))
    (other, other_edits) = tree.apply_with_edits(narrower, :group_together(id), depth_limit)
    expect other.outline == outcome.outline and other_edits == edits
  }
}

fn check_no_harm(
  tree: Outline<Text>,
  selection: [Text],
  command: Command<Text>,
  depth_limit: Size?,
  outcome: Outcome<Text>,
) {
  expect Outline.from_rows(outcome.outline.rows) succeeds
  expect Outline.from_nodes(outcome.outline.nodes()).rows == outcome.outline.rows
  expect (outcome.outline.ids() + outcome.removed).sorted() == (tree.ids() + outcome.added).sorted()
  expect outcome.removed.all(id => command is :dissolve and selection.has(id))
  if command is :indent | :outdent(:adopt) { expect outcome.outline.ids() == tree.ids() }

  before = Model.new(tree.rows, none)
  after = Model.new(outcome.outline.rows, none)
  if command is :group_together(group) {
    expect outcome.added.size <= 1
    inside = outcome.outline.ids().filter(id => id != group and after.is_within(id, [group]))
    expect inside == tree.ids().filter(id => inside.has(id))
    expect inside.is_empty() == outcome.added.is_empty()
  }

  for id in tree.ids() {
    if outcome.removed.has(id) { continue }
    if depth_limit is some(limit) { expect after.depth(id) <= max(limit, before.depth(id)) }
    if before.is_within(before.parent(id), selection)
        and not outcome.removed.has(before.parent(id)) {
      expect after.parent(id) == before.parent(id)
    }

    if outcome.blocked.any(blocked => blocked.run.has(id)) {
      expect after.parent(id) == before.parent(id) and after.depth(id) == before.depth(id)
    }
  }
}

// Returns the deepest that a row could be, if it came after these.
fn deepest_next(rows: [Row<Text>]) -> Size {
  last = rows.last() else return 0
  last.depth + Int(last.takes_children)
}

pub fn all_outlines(size: Size) -> List<List<Row<Text>>> {
  if size == 0 { return [[]] }
  var outlines = List<List<Row<Text>>>()
  for rows in all_outlines(size - 1) {
    for depth in 0..=deepest_next(rows) {
      for takes_children in [true, false] {
        outlines.push(rows + [Row { id: "{size}", depth, takes_children }])
      }
    }
  }

  outlines
}

fn all_selections(ids: [Text]) -> List<List<Text>> {
  [first, ..] = ids else return [[]]
  others = all_selections(ids[1..])
  others + others.map(selection => selection + [first])
}

// Five nodes go no deeper than 4, so these are all the limits that could block a run.
test "every command keeps the rules, on every outline of up to five nodes, under every limit" {
  set_time_limit(120s)
  size = each(0..6)
  depth_limit = Size.of(each(-1..max(size, 2)))
  for rows in all_outlines(size) {
    tree = Outline.from_rows(rows)
    for selection in all_selections(tree.ids()) {
      for command in commands(places(tree.ids()), ["w", "x", "y", "z"], "x") {
        check(tree, selection, command, depth_limit)
      }
    }
  }
}

// It takes five nodes for one run to hold back another, and six to put anything around them.
test "an outdent that adopts keeps the rules, on every outline of six nodes" {
  set_time_limit(120s)
  for rows in all_outlines(6) {
    tree = Outline.from_rows(rows)
    for selection in all_selections(tree.ids()) { check(tree, selection, :outdent(:adopt), none) }
  }
}

// A limit only decides which runs are blocked, and the larger outlines below are given limits.
test "every command's edits keep the rules, on every outline of up to five nodes" {
  set_time_limit(120s)
  for rows in all_outlines(each(0..6)) {
    tree = Outline.from_rows(rows)
    for selection in all_selections(tree.ids()) {
      for command in commands(places(tree.ids()), ["w", "x", "y", "z"], "x") {
        check_edits(tree, selection, command, none)
      }
    }
  }
}

// Here a limit also decides whether there's a group, and what it goes in front of.
test "group together's edits keep the rules, on outlines of up to six nodes, under every limit" {
  set_time_limit(120s)
  size = each(0..7)
  depth_limit = Size.of(each(-1..max(size, 2)))
  for rows in all_outlines(size) {
    tree = Outline.from_rows(rows)
    for selection in all_selections(tree.ids()) {
      check_edits(tree, selection, :group_together("x"), depth_limit)
    }
  }
}

// A generated test's own lists are short and lean toward extremes, so the outline comes from a
// seed.
test "the rules hold through a series of commands on a larger outline" (seed: u32) {
  var rng = random.new(seed), rows = List<Row<Text>>()
  for number in 1..=5 + rng.below(12) {
    depth = max(deepest_next(rows) - rng.below(3), 0)
    rows.push(Row { id: "{number}", depth, takes_children: rng.below(5) > 0 })
  }

  var tree = Outline.from_rows(rows)
  depth_limit = Size.of(rng.below(6) - 1)
  for step in 0..10 {
    selection = tree.ids().filter(_ => rng.below(3) == 0)
    place = rng.choice(places(tree.ids())) else panic("there are places")
    new_ids = List.filled_by(selection.size, index => "group {step}.{index}")
    command =
      rng.choice(commands([place], new_ids, "group {step}")) else panic("there are commands")
    check(tree, selection, command, depth_limit)
    check_edits(tree, selection, command, depth_limit)
    outcome = tree.apply(selection, command, depth_limit)

    // Adding descendants and repeats to the selection, in any order, makes no difference.
    model = Model.new(tree.rows, none)
    var wider =
      selection + tree.ids().filter(id => model.is_within(id, selection) and rng.below(2) == 0)
    rng.shuffle(edit wider)
    expect tree.apply(wider, command, depth_limit) == outcome
    tree = outcome.outline
  }
}

// Long lists of siblings, many of which can't take children, are where runs hold each other back.
pub fn crowded_outline(edit rng: random.Rng) -> Outline<Text> {
  var rows: List<Row<Text>> = [Row { id: "0", depth: 0 }]
  for number in 1..=8 + rng.below(12) {
    step = rng.choice([-1, 0, 0, 0, 0, 0, 0, 1]) else panic("there are steps")
    depth = min(max(rows[number - 1].depth + step, 1), deepest_next(rows))
    rows.push(Row { id: "{number}", depth, takes_children: rng.below(2) == 0 })
  }

  Outline.from_rows(rows) catch _ { panic("a test's outline is well formed") }
}

// The seed is fixed, so that the counts can't fall short by chance.
test "every command keeps the rules on crowded outlines, where every reason comes up often" {
  var rng = random.new(1), times = Map<Reason, Int>()
  for _ in 0..1000 {
    tree = crowded_outline(edit rng)
    selection = tree.ids().filter(_ => rng.below(3) == 0)
    place = rng.choice(places(tree.ids())) else panic("there are places")
    depth_limit = Size.of(rng.below(5) - 1)
    for command in commands([place], selection.map(id => "group {id}"), "x") {
      check(tree, selection, command, depth_limit)
      check_edits(tree, selection, command, depth_limit)
      for blocked in tree.apply(selection, command, depth_limit).blocked {
        times.increment(blocked.reason)
      }
    }
  }

  for reason in Reason.all { expect (times.get(reason) else 0) >= 100 }
}
