import outline { BadReplay, reverse_edits }
import ./notation { parse, parse_edits, show }

// Shows the outline after the edits, or why they're refused. Whatever succeeds is undone too.
fn replay(before: Str, script: Str, depth_limit: Size? = none) -> Text {
  edits = parse_edits(script)
  after = parse(before).replay(edits, depth_limit) catch refusal {
    return match refusal {
      :does_not_fit(position, reason) => "{position}: {reason.name}"
      :too_deep(id) => "{id}: too_deep"
    }
  }

  expect after.replay(reverse_edits(edits)) == parse(before)
  show(after)
}

test replay {
  "", "insert a --; insert b. a-; insert c --"     => "c a(b.)"
  "a(b c) d", "move a -- d-"                       => "d(a(b c))"
  "a b c", "move a -- -b; move c -a --"            => "c b a"
  "a(b. c)", "remove b. a-; remove c a-"           => "a"
  "a b", "remove a --; insert a. b-"               => "b(a.)"

  // These change nothing.
  "a(b) c", ""                                     => "a(b) c"
  "a(b c d)", "move c ab ab"                       => "a(b c d)"
  "a(b) c", "move a -- --"                         => "a(b) c"

  "a(b) c.", "move z -- a-"                        => "0: unknown_node"
  "a(b) c.", "insert b --"                         => "0: id_in_use"
  "a(b) c.", "move a -- b-"                        => "0: inside_itself"
  "a(b) c.", "move a -- c-"                        => "0: takes_no_children"
  "a(b) c.", "remove a --"                         => "0: has_children"
  "a(b) c.", "move c -- a-"                        => "0: out_of_date"
  "a(b) c.", "remove c -a"                         => "0: out_of_date"
  "a(b) c.", "move a -- -a"                        => "0: out_of_date"
  "a(b) c.", "insert x -b"                         => "0: out_of_date"
  "a(b) c.", "insert x x-"                         => "0: unknown_node"

  // Each edit is judged as the outline stands at its turn.
  "a(b) c.", "remove b a-; move c -a b-"           => "1: unknown_node"
  "a b", "move b -a a-; move a -- b-; insert a --" => "1: inside_itself"

  // Each of these has two faults, and gets the first.
  "a(b) c.", "insert b z-"                         => "0: unknown_node"
  "a(b) c.", "move b -z --"                        => "0: unknown_node"
  "a(b) c.", "insert a -b"                         => "0: id_in_use"
  "a(b) c.", "move a -c b-"                        => "0: out_of_date"
  "a(b.) c", "move a -- b-"                        => "0: inside_itself"
  "a(b) c.", "remove a. --"                        => "0: out_of_date"
}

test "a replay can't push a node past the depth limit" {
  expect replay("a b(c)", "move b -a a-", 2) == "a(b(c))"
  expect replay("a b(c)", "move b -a a-", 1) == "c: too_deep"
  expect replay("a b(c)", "move b -a a-", 0) == "b: too_deep"
  expect replay("a(b)", "insert x ab", 0) == "x: too_deep"
}

test "the depth limit is only judged on the result, once every edit has fitted" {
  expect replay("a b", "move b -a a-; move b a- --", 0) == "b a"
  expect replay("a b", "move b -a a-; remove z --", 0) == "1: unknown_node"
}

test "a node that's past the limit already may stay that deep" {
  expect replay("a(b(c)) d", "move b a- d-", 0) == "a d(b(c))"
  expect replay("a(b(c))", "move c b- a-", 0) == "a(c b)"
  expect replay("a(b) c", "remove b a-; insert b c-", 0) == "a c(b)"
  expect replay("a(b c)", "move c ab b-", 0) == "c: too_deep"
}

test "a refusal's message says which edit doesn't fit and why, or that the result is too deep" {
  expect "{BadReplay<Text>.does_not_fit(3, :out_of_date)}" == "edit 3 doesn't fit: out_of_date"
  expect "{BadReplay<Text>.too_deep("a")}" == "the edits would push a node past the depth limit"
}
