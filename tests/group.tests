import ./notation { after, ids, parse }

fn group(tree: Str, selection: Str, new_ids: Str) -> Text {
  after(tree, selection, :group(ids(new_ids)))
}

test group {
  "a b", "", ""               => "a b"
  "a. b(c) d e", "abce", "XY" => "X(a. b(c)) d Y(e)"
  "a(b) c", "bc", "XYZ"       => "a(X(b)) Y(c)"
}

test "a run that's too deep to group uses no id" {
  expect after("a(b) c d", "ad", :group(ids("XY")), 1) == "a(b) c X(d) | a: too_deep"
  expect parse("a(b) c d").apply(ids("ad"), :group(ids("XY")), 1).added == ["X"]
}

test "there has to be a new id for each run" {
  expect group("a b c", "ac", "X") fails :too_few_ids(2)
  expect group("a b c", "ac", "XX") fails :id_in_use("X")
  expect group("a b c", "ac", "Xb") fails :id_in_use("b")
}

test "spare ids have to be unused and distinct too" {
  expect group("a b", "a", "xb") fails :id_in_use("b")
  expect group("a b", "a", "xyy") fails :id_in_use("y")
}

test "a run that would be blocked still counts toward the ids that are needed" {
  expect after("a(b) c d", "ad", :group(["x"]), 1) fails :too_few_ids(2)
}

test "too few ids are reported before one that's in use" {
  expect group("a b c", "ac", "b") fails :too_few_ids(2)
}

test "the message for too few ids says how many are needed" {
  message = group("a b c", "ac", "X") catch e { "{e}" }
  expect message == "grouping needs a new id for each run, 2 in all"
}

test "the other messages for a bad request leave out the id" {
  unknown = group("a b", "z", "x") catch e { "{e}" }
  in_use = group("a b", "a", "b") catch e { "{e}" }
  expect unknown == "a node isn't in the outline"
  expect in_use == "an id for a new group is already in use"
}
