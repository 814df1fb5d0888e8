import outline { Command, reverse_edits }
import ./notation { ids, parse, parse_edits, show }

fn check(before: Str, selection: Str, command: Command<Text>, after: Str, script: Str) {
  (outcome, edits) = parse(before).apply_with_edits(ids(selection), command)
  expect show(outcome.outline) == after
  expect edits == parse_edits(script)
}

test "only a run's members move, and not the sibling that they pass" {
  check("a b c(d)", "ab", :move_down, "c(d) a b", "move a -- -c; move b -- -a")
}

test "a blocked run has no edits, and nor has a selected descendant" {
  check("a b(c) d. e", "bce", :indent, "a(b(c)) d. e", "move b -a a-")
}

test "each adopted sibling moves" {
  script = "move c ab -a; move d ab c-; move e ab cd"
  check("a(b c d e)", "c", :outdent(:adopt), "a(b) c(d e)", script)
}

test "outdented runs each move straight to their spots, past the siblings that stay" {
  check("a(b c d) e", "bd", :outdent(:stay), "a(c) b d e", "move b a- -a; move d ac -b")
}

test "a command's edits are out of date once they've been carried out" {
  script = "move b -a --; move d -c -a"
  check("a b c d", "bd", :move_up, "b a d c", script)
  expect parse("b a d c").replay(parse_edits(script)) fails :does_not_fit(0, :out_of_date)
}

test "a node that's already at its spot has no move" {
  check("a b c", "ac", :move_to(:top), "a c b", "move c -b -a")
  check("a b", "a", :move_to(:top), "a b", "")
}

test "a dissolved node is removed after its children have moved" {
  check("a b(c d) e", "b", :dissolve, "a c d e", "move c b- -a; move d b- -c; remove b -d")
}

test "all the children move before any dissolved node is removed" {
  script = "move b a- --; move d c- -b; remove a -d; remove c -d"
  check("a(b) c(d) e", "ac", :dissolve, "b d e", script)
  expect show(parse("b d e").replay(reverse_edits(parse_edits(script)))) == "a(b) c(d) e"
}

test "a group is inserted before its members move" {
  check("a b c", "b", :group(["x"]), "a x(b) c", "insert x -a; move b -x x-")
}

test "a drop inside one run moves the others into it" {
  check("d e a(b c)", "dac", :move_to(:after("b")), "e a(b d c)", "move d -- ab")
}

test "a bad request fails as it does without edits" {
  expect parse("a b").apply_with_edits(["z"], :indent) fails :unknown_node("z")
  expect parse("a b").apply_with_edits(["a"], :group(["b"])) fails :id_in_use("b")
}
