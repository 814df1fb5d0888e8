#!/bin/sh
# Adds the package to a new program, and releases that with ids of several types. A caller's release
# proves for its own types that the package can't panic, so a proof that only works for Text and Int
# would stop it. Run this from the project's top after changing a proof. It takes a few minutes.
set -eu
package=$PWD
program=$(mktemp -d)
trap 'rm -rf "$program"' EXIT
cd "$program"
stet new . tool empty
rm -f src/main.tests

# Whoever adds the package shouldn't be warned of anything.
stet add "$package" local/outline > added.txt 2>&1
if grep -E 'panic|unproved|terminate' added.txt; then exit 1; fi

cat > src/main.stet <<'END'
import local/outline { Node, Outline }

data Layer { page: Int, name: Text }
type Item = folder(u32) | shape(Text)

fn indents<Id: Key + Copy + Owned>(first: Id, second: Id) -> Bool {
  tree = Outline<Id>.from_nodes([Node { id: first }, Node { id: second }]) catch _ { return false }
  outcome = tree.apply([second], :indent) catch _ { return false }
  runs = outcome.outline.runs([first, second]) catch _ { return false }
  outcome.outline.nodes()[1].parent is not none and runs.size == 1
}

fn main() {
  Console.print("{indents(Layer { page: 1, name: "a" }, Layer { page: 2, name: "a" })}")
  Console.print("{indents<Item>(:folder(1), :shape("a"))}")
  Console.print("{indents<(Int, Text)>((1, "a"), (2, "a"))}")
  Console.print("{indents<List<u8>>([1], [2])}")
  Console.print("{indents<u8>(1, 2)}")
  Console.print("{indents<Int?>(none, 2)}")
  Console.print("{indents(true, false)}")
}
END

stet release
test "$(out/main | sort -u)" = true
echo passed
