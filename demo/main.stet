// A program that uses the package. It tidies a layer panel, and prints it after each command.
import outline { Command, Outline, Row }

// The program keeps its own data, and the outline only holds these keys to it.
type Layers = Outline<Text>

fn folder(id: Str, depth: Size) -> Row<Text> { Row { id, depth } }
fn shape(id: Str, depth: Size) -> Row<Text> { Row { id, depth, takes_children: false } }

fn print_layers(layers: Layers) {
  for row in layers.rows {
    Console.print("{"  ".repeat(row.depth + 1)}{row.id}{if row.takes_children { "/" } else { "" }}")
  }
}

fn perform(edit layers: Layers, title: Str, selection: [Text], command: Command<Text>) {
  outcome = layers.apply(selection, command, depth_limit: 2)
  Console.print("{title}: {selection.join(", ")}")
  for blocked in outcome.blocked {
    Console.print("  (can't move {blocked.run.join(", ")}: {blocked.reason.name})")
  }

  layers = outcome.outline
  print_layers(layers)
}

fn main() {
  var layers = Layers.from_rows([
    folder("Sky", 0),
    shape("Sun", 1),
    shape("Cloud", 0),
    shape("Hill", 0),
    shape("Tree", 0),
  ])

  Console.print("Start")
  print_layers(layers)
  perform(edit layers, "Indent", ["Cloud", "Tree"], :indent)
  perform(edit layers, "Group", ["Hill", "Tree"], :group(["Land"]))
  perform(edit layers, "Move to the top", ["Land", "Tree"], :move_to(:top))
  perform(edit layers, "Outdent", ["Sun"], :outdent(:stay))
  perform(edit layers, "Dissolve", ["Sky"], :dissolve)
}
