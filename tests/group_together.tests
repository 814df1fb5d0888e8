import outline { reverse_edits }
import ./notation { after, ids, parse, parse_edits, show }

fn together(tree: Str, selection: Str, depth_limit: Size? = none) -> Text {
  after(tree, selection, :group_together("x"), depth_limit)
}

test together {
  "a b c d", "bd"          => "a x(b d) c"
  "a(b c d) e(f) g", "ce"  => "a(b x(c e(f)) d) g"
  "a b(c(d.) e)", "ad"     => "x(a d.) b(c e)"
  "a(b(c)) d(e f)", "fceb" => "a(x(b(c) e f)) d"
  "a b c d", "bc"          => "a x(b c) d"
  "a b", ""                => "a b"
  "", ""                   => ""
}

test "the one group is added, and is inserted before its members move" {
  (outcome, edits) = parse("a b c d").apply_with_edits(ids("bd"), :group_together("x"))
  expect outcome.added == ["x"] and outcome.removed.is_empty()
  expect edits == parse_edits("insert x -a; move b -x x-; move d -c xb")
}

test "members from several parents move in reading order, and can be put back" {
  tree = parse("a(b(c)) d(e f)")
  (outcome, edits) = tree.apply_with_edits(ids("fceb"), :group_together("x"))
  expect edits == parse_edits("insert x a-; move b ax x-; move e d- xb; move f d- xe")
  expect outcome.outline.replay(reverse_edits(edits)) == tree
}

test "a single run has the outcome and the edits of group" {
  tree = parse("a b c d")
  expect tree.apply_with_edits(ids("bc"), :group_together("x"))
    == tree.apply_with_edits(ids("bc"), :group(["x"]))
}

test "an empty selection makes no group" {
  (outcome, edits) = parse("a b").apply_with_edits([], :group_together("x"))
  expect outcome.added.is_empty() and edits.is_empty()
}

test "group together is refused as group is" {
  expect after("a b", each("a", ""), :group_together("b")) fails :id_in_use("b")
  expect after("a b", "az", :group_together(each("x", "b"))) fails :unknown_node("z")
}

test "each run is judged at the depth that it would have in the group" {
  expect together("a(b) c(d) e f", "bcf", 2) == "a(x(b f)) c(d) e | c: too_deep"
  expect together("a b(c(d(e)))", "ad", 1) == "x(a d(e)) b(c)"
}

test "no group is made past the limit, even for a run that would rise" {
  expect together("a(b c(d(e)))", "be", 0) == "a(b c(d(e))) | b: too_deep | e: too_deep"
}

test "a run that's too deep to group where it stands joins a later run's group" {
  (outcome, edits) = parse("a(b) c d").apply_with_edits(ids("bd"), :group_together("x"), 1)
  expect show(outcome.outline) == "a c x(b d)" and outcome.blocked.is_empty()
  expect edits == parse_edits("insert x -c; move b a- x-; move d -x xb")
  expect together("a(b) c d", "bd", each(some(2), none)) == "a(x(b d)) c"
  expect together("a(b) c", "bc", 1) == "a x(b c)"
}

test "a blocked run doesn't pull the group up to it" {
  expect together("a(b) c d", "ad", 1) == "a(b) c x(d) | a: too_deep"
  selection = ids(each("ad", "d"))
  (outcome, edits) = parse("a(b) c d").apply_with_edits(selection, :group_together("x"), 1)
  expect show(outcome.outline) == "a(b) c x(d)"
  expect edits == parse_edits("insert x -c; move d -x x-")
}

test "the runs on both sides of the group join it, or are blocked" {
  expect together("a(b(c) d) e(f(g))", "cdg", 2) == "a(b x(c d g)) e(f)"
  expect together("a(b(c)) d(e) f g(h(i))", "befh", 2)
    == "a(b(c)) d(x(e f)) g(h(i)) | b: too_deep | h: too_deep"
}

test "if no run could be grouped where it stands, all are blocked and there's no group" {
  expect together("a(b) c(d(e))", "be", 1) == "a(b) c(d(e)) | b: too_deep | e: too_deep"
  expect together("a(b) c(d)", "ad", 1) == "a(b) c(d) | a: too_deep | d: too_deep"
  expect together("a b(c)", "ac", 0) == "a b(c) | a: too_deep | c: too_deep"
  (outcome, edits) = parse("a(b) c(d(e))").apply_with_edits(ids("be"), :group_together("x"), 1)
  expect outcome.added.is_empty() and edits.is_empty()
}

test "a run that group would block joins the group if that takes it no deeper" {
  expect together("a(b(c)) d", "bd", 1) == "a x(b(c) d)"
  expect after("a(b(c)) d", "bd", :group(ids("xy")), 1) == "a(b(c)) x(d) | b: too_deep"
}
