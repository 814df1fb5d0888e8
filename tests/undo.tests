import json { Json }
import outline { Edit, Spot, reverse_edits }
import ./notation { parse, parse_edits, show }

test "reversed edits come last first, and each is its own opposite" {
  edits = parse_edits("insert x -a; move b -x x-; remove c. -x")
  expect reverse_edits(edits) == parse_edits("insert c. -x; move b x- -x; remove x -a")
}

test "reversing twice gives the same edits" (edits: List<Edit<Text>>) {
  expect reverse_edits(reverse_edits(edits)) == edits
}

test "undoing a dissolve brings the node back" {
  (outcome, edits) = parse("a b(c d) e").apply_with_edits(["b"], :dissolve)
  expect show(outcome.outline.replay(reverse_edits(edits))) == "a b(c d) e"
}

test "an undo keeps a note that was added since, or is refused if the note is in its way" {
  (_, edits) = parse("a b c").apply_with_edits(["b"], :group(["x"]))
  undo = reverse_edits(edits)
  expect show(parse("a x(b) c n").replay(undo)) == "a b c n"
  expect parse("a x(b n) c").replay(undo) fails :does_not_fit(1, :has_children)
  expect parse("a x(n b) c").replay(undo) fails :does_not_fit(0, :out_of_date)
}

test "undoing an indent leaves a note that was added after it under the old parent" {
  (outcome, edits) = parse("a b").apply_with_edits(["b"], :indent)
  later = outcome.outline.replay(parse_edits("insert n ab"))
  expect show(later) == "a(b n)"
  expect show(later.replay(reverse_edits(edits))) == "a(n) b"
}

test "an undo under my limit is refused if it would push a newer note past that" {
  (outcome, edits) = parse("a(b)").apply_with_edits(["b"], :outdent(:stay), 1)
  undo = reverse_edits(edits)
  expect show(outcome.outline) == "a b"
  expect show(outcome.outline.replay(undo, 1)) == "a(b)"
  expect parse("a b(n)").replay(undo, 1) fails :too_deep("n")
}

test "going back to an outline that was past my limit can take an undo with none" {
  (outcome, edits) = parse("a(b(c))").apply_with_edits(["c"], :outdent(:stay), 1)
  undo = reverse_edits(edits)
  expect show(outcome.outline) == "a(b c)"
  expect outcome.outline.replay(undo, 1) fails :too_deep("c")
  expect show(outcome.outline.replay(undo)) == "a(b(c))"
}

data History is Json { edits: List<Edit<Text>> }

test "a caller can build edits, and save them" {
  history = History { edits: [:move("b", Spot { previous: "a" }, Spot { parent: "a" })] }
  expect history.edits == parse_edits("move b -a a-")
  expect json.decode<History>(json.encode(history)) == history
}
