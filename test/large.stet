// Runs every command on outlines of a million nodes, which only ends in time if no command is
// quadratic, and only fits on the stack if none recurses.
import outline { Node, Outline, Row }
import ./commands { all_commands, name_of }

const size = 1_000_000

data WrongSize { name: Text }
data MissedCycle {}
data MisplacedGroup {}

fn try_commands(shape: Str, depth_at: fn(Size) -> Size) {
  rows = List.filled_by(size, at => Row<Int> { id: at, depth: depth_at(at) })
  tree = Outline.from_nodes(Outline.from_rows(rows).nodes())

  // This is every third node of the last three quarters.
  selection = tree.ids().filter(id => id % 3 == 0 and id > size / 4)
  for command in all_commands<Int>([:first_in(1)], selection.map(id => -id), -1) {
    name = name_of(command)
    start = Clock.monotonic()
    outcome = tree.apply(selection, command, depth_limit: size)
    Console.print("{shape}, {name}: {(Clock.monotonic() - start).ms()} ms")
    if outcome.outline.rows.size != size + outcome.added.size - outcome.removed.size {
      fail WrongSize { name }
    }
  }
}

// Each node is under the next, and the last is under itself.
fn try_cycle() {
  nodes = List.filled_by(size, at => Node<Int> { id: at, parent: min(at + 1, size - 1) })
  _ = Outline.from_nodes(nodes) catch fault {
    if fault == :cycle(size - 1) { return }
  }

  fail MissedCycle {}
}

// Only the last run could be grouped where it stands, and all the others come down to join it.
fn try_late_group() {
  tree = Outline.from_rows(List.filled_by(size + 1, at => Row<Int> { id: at, depth: at % 2 }))
  selection = tree.ids().filter(id => id % 2 == 1 or id == size)
  start = Clock.monotonic()
  outcome = tree.apply(selection, :group_together(-1), depth_limit: 1)
  Console.print("group_together, at the last run: {(Clock.monotonic() - start).ms()} ms")
  if outcome.outline.ids()
      != tree.ids().filter(id => id % 2 == 0 and id < size) + [-1] + selection {
    fail MisplacedGroup {}
  }
}

fn main() {
  try_cycle()
  try_late_group()
  try_commands("wide", at => min(at, 1))
  try_commands("deep", at => at)
  try_commands("bushy", at => at % 5)
  try_commands("deep, with siblings", at => at / 2)
}
