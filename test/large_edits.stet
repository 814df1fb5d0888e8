// Gets every command's edits on outlines of a million nodes with half selected, which only ends in
// time if that isn't quadratic. Those of up to 50 levels are then replayed and undone.
import outline { Outline, Row, reverse_edits }
import ./commands { all_commands, name_of }

const size = 1_000_000

data WrongOutline { name: Text }

fn try_commands(shape: Str, is_selected: fn(Size) -> Bool, depth_at: fn(Size) -> Size) {
  rows = List.filled_by(size, at => Row<Int> { id: at, depth: depth_at(at) })
  is_shallow = rows.all(row => row.depth <= 50)
  tree = Outline.from_rows(rows)
  selection = tree.ids().filter(id => id > 0 and is_selected(id))
  for command in all_commands<Int>([:first_in(48)], selection.map(id => -id), -1) {
    name = name_of(command)
    start = Clock.monotonic()
    (outcome, edits) = tree.apply_with_edits(selection, command, depth_limit: size)
    found = Clock.monotonic()
    Console.print("{shape}, {name}: {edits.size} edits in {(found - start).ms()} ms")
    if not is_shallow { continue }

    if tree.replay(edits, depth_limit: size) != outcome.outline { fail WrongOutline { name } }
    Console.print("  replayed in {(Clock.monotonic() - found).ms()} ms")
    if outcome.outline.replay(reverse_edits(edits)) != tree { fail WrongOutline { name } }
  }
}

fn main() {
  try_commands("wide", id => id % 2 == 1, at => min(at, 1))

  // Each selected node has a child, so each move has to climb to see that it isn't inside itself.
  try_commands("wide, 50 deep", id => id > 48 and id % 4 < 2, at => min(at, 49 + at % 2))
  try_commands("deep, with siblings", id => id % 2 == 0, at => at / 2)
  try_commands(
    "wide, under a long chain",
    id => id > size / 4 and id % 3 > 0,
    at => min(at, size / 4),
  )
}
