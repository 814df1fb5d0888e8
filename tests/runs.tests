import ./notation { ids, parse }

fn runs(tree: Str, selection: Str) -> Text {
  parse(tree).runs(ids(selection)).map(run => run.join("")).join(" ")
}

test runs {
  "a b c", ""          => ""
  "a b c d e", "abde"  => "ab de"

  // Siblings are adjacent whatever their children are, and rows that touch needn't be siblings.
  "a(b c) d", "ad"     => "ad"
  "a(b c) d", "cd"     => "c d"
  "a(b) c(d)", "bd"    => "b d"

  // A node with a selected ancestor is left out, however far up that is.
  "a(b(c) d) e", "acd" => "a"

  // The selection's order and repeats don't matter.
  "a b c", "cbcb"      => "bc"
}

test "a selected node has to be in the outline" {
  expect runs("a b", "axa") fails :unknown_node("x")
}
