import outline { reverse_edits }
import ./notation { after, ids, parse, parse_edits }

fn together(tree: Str, selection: Str, depth_limit: Size? = none) -> Text {
  after(tree, selection, :group_together("x"), depth_limit)
}

test together {
  "a b c d", "bd"          => "a x(b d) c"
  "a(b c d) e(f) g", "ce"  => "a(b x(c e(f)) d) g"
  "a b(c(d.) e)", "ad"     => "x(a d.) b(c e)"
  "a(b(c)) d(e f)", "fceb" => "a(x(b(c) e f)) d"
  "a b c d", "bc"          => "a x(b c) d"
  "a b", ""                => "a b"
  "", ""                   => ""
}

test "the one group is added, and is inserted before its members move" {
  (outcome, edits) = parse("a b c d").apply_with_edits(ids("bd"), :group_together("x"))
  expect outcome.added == ["x"] and outcome.removed.is_empty()
  expect edits == parse_edits("insert x -a; move b -x x-; move d -c xb")
}

test "members from several parents move in reading order, and can be put back" {
  tree = parse("a(b(c)) d(e f)")
  (outcome, edits) = tree.apply_with_edits(ids("fceb"), :group_together("x"))
  expect edits == parse_edits("insert x a-; move b ax x-; move e d- xb; move f d- xe")
  expect outcome.outline.replay(reverse_edits(edits)) == tree
}

test "a single run has the outcome and the edits of group" {
  tree = parse("a b c d")
  expect tree.apply_with_edits(ids("bc"), :group_together("x"))
    == tree.apply_with_edits(ids("bc"), :group(["x"]))
}

test "an empty selection makes no group" {
  (outcome, edits) = parse("a b").apply_with_edits([], :group_together("x"))
  expect outcome.added.is_empty() and edits.is_empty()
}

test "group together is refused as group is" {
  expect after("a b", each("a", ""), :group_together("b")) fails :id_in_use("b")
  expect after("a b", "az", :group_together(each("x", "b"))) fails :unknown_node("z")
}

test "each run is judged at the depth that it would have in the group" {
  expect together("a(b) c(d) e f", "bcf", 2) == "a(x(b f)) c(d) e | c: too_deep"
  expect together("a b(c(d(e)))", "ad", 1) == "x(a d(e)) b(c)"
}

test "if the first run is blocked, the others are grouped just before it" {
  expect together("a(b) c d", "ad", 1) == "x(d) a(b) c | a: too_deep"
  expect together("a b(c)", "ac", 0) == "x(c) a b | a: too_deep"
}

test "if every run is blocked, there's no group" {
  expect together("a(b) c", "bc", 1) == "a(b) c | b: too_deep | c: too_deep"
  (outcome, edits) = parse("a(b) c").apply_with_edits(ids("bc"), :group_together("x"), 1)
  expect outcome.added.is_empty() and edits.is_empty()
}

test "no group is made past the limit, even for a run that would rise" {
  expect together("a(b c(d(e)))", "be", 0) == "a(b c(d(e))) | b: too_deep | e: too_deep"
}
