import outline { Command }
import ./notation { ids, parse, parse_edits, show }

fn check(before: Str, selection: Str, command: Command<Text>, after: Str, script: Str) {
  (outcome, edits) = parse(before).apply_with_edits(ids(selection), command)
  expect show(outcome.outline) == after
  expect edits == parse_edits(script)
}

test "only a run's members move, and not the sibling that they pass" {
  check("a b c(d)", "ab", :move_down, "c(d) a b", "move a -- -c; move b -- -a")
}

test "a blocked run has no edits, and nor has a selected descendant" {
  check("a b(c) d. e", "bce", :indent, "a(b(c)) d. e", "move b -a a-")
}

test "each adopted sibling moves" {
  script = "move c ab -a; move d ab c-; move e ab cd"
  check("a(b c d e)", "c", :outdent(:adopt), "a(b) c(d e)", script)
}

test "a node that's already at its spot has no move" {
  check("a b c", "ac", :move_to(:top), "a c b", "move c -b -a")
  check("a b", "a", :move_to(:top), "a b", "")
}

test "a dissolved node is removed after its children have moved" {
  check("a b(c d) e", "b", :dissolve, "a c d e", "move c b- -a; move d b- -c; remove b -d")
}

test "a group is inserted before its members move" {
  check("a b c", "b", :group(["x"]), "a x(b) c", "insert x -a; move b -x x-")
}

test "a drop inside one run moves the others into it" {
  check("d e a(b c)", "dac", :move_to(:after("b")), "e a(b d c)", "move d -- ab")
}

test "a bad request fails as it does without edits" {
  expect parse("a b").apply_with_edits(["z"], :indent) fails :unknown_node("z")
  expect parse("a b").apply_with_edits(["a"], :group(["b"])) fails :id_in_use("b")
}
