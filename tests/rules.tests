// Tries every command on every small outline, and on larger generated ones.
import outline { Outline, Reason }
import random
import ../test/commands { all_commands }
import ./checks { check_edits, check_outcome }
import ./generators { all_outlines, all_places, all_selections, crowded_outline, larger_outline }
import ./model { Model }

// Five nodes go no deeper than 4, so these are all the limits that could block a run.
test "every command keeps the rules, on every outline of up to five nodes, under every limit" {
  set_time_limit(120s)
  size = each(0..6)
  depth_limit = Size.of(each(-1..max(size, 2)))
  for rows in all_outlines(size) {
    tree = Outline.from_rows(rows)
    for selection in all_selections(tree.ids()) {
      for command in all_commands(all_places(tree.ids()), ["w", "x", "y", "z"], "x") {
        check_outcome(tree, selection, command, depth_limit)
      }
    }
  }
}

// It takes five nodes for one run to hold back another, and six to put anything around them.
test "an outdent that adopts keeps the rules, on every outline of six nodes" {
  set_time_limit(120s)
  for rows in all_outlines(6) {
    tree = Outline.from_rows(rows)
    for selection in all_selections(tree.ids()) {
      check_outcome(tree, selection, :outdent(:adopt), none)
    }
  }
}

// A limit only decides which runs are blocked, and the larger outlines below are given limits.
test "every command's edits keep the rules, on every outline of up to five nodes" {
  set_time_limit(120s)
  for rows in all_outlines(each(0..6)) {
    tree = Outline.from_rows(rows)
    for selection in all_selections(tree.ids()) {
      for command in all_commands(all_places(tree.ids()), ["w", "x", "y", "z"], "x") {
        check_edits(tree, selection, command, none)
      }
    }
  }
}

// Here a limit also decides whether there's a group, and what it goes in front of.
test "group together's edits keep the rules, on outlines of up to six nodes, under every limit" {
  set_time_limit(120s)
  size = each(0..7)
  depth_limit = Size.of(each(-1..max(size, 2)))
  for rows in all_outlines(size) {
    tree = Outline.from_rows(rows)
    for selection in all_selections(tree.ids()) {
      check_edits(tree, selection, :group_together("x"), depth_limit)
    }
  }
}

// A generated test's own lists are short and lean toward extremes, so the outline comes from a
// seed.
test "the rules hold through a series of commands on a larger outline" (seed: u32) {
  var rng = random.new(seed)
  var tree = larger_outline(edit rng)
  depth_limit = Size.of(rng.below(6) - 1)
  for step in 0..10 {
    selection = tree.ids().filter(_ => rng.below(3) == 0)
    place = rng.choice(all_places(tree.ids())) else panic("there are places")
    new_ids = List.filled_by(selection.size, index => "group {step}.{index}")
    command =
      rng.choice(all_commands([place], new_ids, "group {step}")) else panic("there are commands")
    check_outcome(tree, selection, command, depth_limit)
    check_edits(tree, selection, command, depth_limit)
    outcome = tree.apply(selection, command, depth_limit)

    // Adding descendants and repeats to the selection, in any order, makes no difference.
    model = Model.new(tree.rows, none)
    var wider =
      selection + tree.ids().filter(id => model.is_within(id, selection) and rng.below(2) == 0)
    rng.shuffle(edit wider)
    expect tree.apply(wider, command, depth_limit) == outcome
    tree = outcome.outline
  }
}

// The seed is fixed, so that the counts can't fall short by chance.
test "every command keeps the rules on crowded outlines, where every reason comes up often" {
  var rng = random.new(1), times = Map<Reason, Int>()
  for _ in 0..1000 {
    tree = crowded_outline(edit rng)
    selection = tree.ids().filter(_ => rng.below(3) == 0)
    place = rng.choice(all_places(tree.ids())) else panic("there are places")
    depth_limit = Size.of(rng.below(5) - 1)
    for command in all_commands([place], selection.map(id => "group {id}"), "x") {
      check_outcome(tree, selection, command, depth_limit)
      check_edits(tree, selection, command, depth_limit)
      for blocked in tree.apply(selection, command, depth_limit).blocked {
        times.increment(blocked.reason)
      }
    }
  }

  for reason in Reason.all { expect (times.get(reason) else 0) >= 100 }
}
