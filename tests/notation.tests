// A short way to write an outline in a test. In "a(b. c) d", a has the children b and c, and the
// dot says that b can't take children. Each id is one character.
import outline { Command, Edit, Outline, Row, Spot }

pub fn parse(text: Str) -> Outline<Text> {
  var rows = List<Row<Text>>(), depth = 0
  for char in text.chars {
    match char {
      ' ' => {}
      '(' => depth += 1
      ')' => depth -= 1
      '.' => rows[rows.size - 1].takes_children = false
      else => rows.push(Row { id: "{char}", depth })
    }
  }

  Outline.from_rows(rows) catch _ { panic("a test's outline is well formed") }
}

pub fn show(tree: Outline<Text>) -> Text {
  var text = "", depth = 0
  for at, row in tree.rows {
    if row.depth > depth {
      text.add("(")
    } else if at > 0 {
      text.add(")".repeat(depth - row.depth) + " ")
    }

    text.add(if row.takes_children { row.id } else { "{row.id}." })
    depth = row.depth
  }

  text + ")".repeat(depth)
}

pub fn ids(text: Str) -> List<Text> { text.char_list().map(char => "{char}") }

// Shows the outline after a command, and then each blocked run, as in "a(b) | a: too_deep".
pub fn after(tree: Str, selection: Str, command: Command<Text>, depth_limit: Size? = none) -> Text {
  outcome = parse(tree).apply(ids(selection), command, depth_limit)
  var text = show(outcome.outline)
  for blocked in outcome.blocked { text.add(" | {blocked.run.join("")}: {blocked.reason.name}") }
  text
}

// A spot is its parent and then its previous sibling, with a dash for none, as in "a-".
pub fn spot(text: Str) -> Spot<Text> {
  names = ids(text).map(id => if id == "-" { none } else { some(id) })
  Spot { parent: names[0], previous: names[1] }
}

// Reads edits such as "insert x -a; move b -x x-; remove c. -x".
pub fn parse_edits(text: Str) -> List<Edit<Text>> {
  if text.is_empty() { return [] }
  text.split(';').map(line => match line.words().list() {
    ["insert", node, to] => Edit<Text>.insert(node.trim_suffix("."), not node.has('.'), spot(to))
    ["move", id, from, to] => :move(id, spot(from), spot(to))
    ["remove", node, from] => :remove(node.trim_suffix("."), not node.has('.'), spot(from))
    else => panic("a test's edits are well formed")
  })
}

test "the notation reads back as it was written" {
  text = each("", "a", "a. b", "a(b(c.) d) e(f(g))")
  expect show(parse(text)) == text
}
