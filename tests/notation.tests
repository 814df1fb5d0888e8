// A short way to write an outline in a test. In "a(b. c) d", a has the children b and c, and the
// dot says that b can't take children. Each id is one character.
import outline { Command, Outline, Row }

pub fn parse(text: Str) -> Outline<Text> {
  var rows = List<Row<Text>>(), depth = 0
  for char in text.chars {
    match char {
      ' ' => {}
      '(' => depth += 1
      ')' => depth -= 1
      '.' => rows[rows.size - 1].takes_children = false
      else => rows.push(Row { id: "{char}", depth })
    }
  }

  Outline.from_rows(rows) catch _ { panic("a test's outline is well formed") }
}

pub fn show(tree: Outline<Text>) -> Text {
  var text = "", depth = 0
  for at, row in tree.rows {
    if row.depth > depth {
      text.add("(")
    } else if at > 0 {
      text.add(")".repeat(depth - row.depth) + " ")
    }

    text.add(if row.takes_children { row.id } else { "{row.id}." })
    depth = row.depth
  }

  text + ")".repeat(depth)
}

pub fn ids(text: Str) -> List<Text> { text.char_list().map(char => "{char}") }

// Shows the outline after a command, and then each blocked run, as in "a(b) | a: too_deep".
pub fn after(tree: Str, selection: Str, command: Command<Text>, depth_limit: Size? = none) -> Text {
  outcome = parse(tree).apply(ids(selection), command, depth_limit)
  var text = show(outcome.outline)
  for blocked in outcome.blocked { text.add(" | {blocked.run.join("")}: {blocked.reason.name}") }
  text
}

test "the notation reads back as it was written" {
  text = each("", "a", "a. b", "a(b(c.) d) e(f(g))")
  expect show(parse(text)) == text
}
