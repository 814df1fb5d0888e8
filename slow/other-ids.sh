#!/bin/sh
# Adds the package to a new program, and releases that with an id of each kind that can be a key
# (`stet doc 2.9`), but for safe strings and foreign types. A caller's release proves for its own
# types that the package can't panic, so a proof that only works for Text and Int would stop it. Run
# this from the project's top after changing a proof. It can take a quarter of an hour.
set -eu
package=$PWD
program=$(mktemp -d)
trap 'rm -rf "$program"' EXIT
cd "$program"
stet new . tool empty
rm -f src/main.tests

# Whoever adds the package shouldn't be warned of anything.
stet add "$package" local/outline > added.txt 2>&1
if grep -E 'panic|unproved|terminate' added.txt; then exit 1; fi

cat > src/main.stet <<'END'
import idmap
import local/outline { Node, Outline, reverse_edits }

data Layer { page: Int, name: Text }
type Item = folder(u32) | shape(Text)
type Side = left | right
type Trail = root | under(Trail, Int)
type Slug = Text where 1 <= it.size <= 20
type NoteId = distinct i32

fn indents<Id: Key + Copy + Owned>(first: Id, second: Id) -> Bool {
  tree = Outline<Id>.from_nodes([Node { id: first }, Node { id: second }]) catch _ { return false }
  outcome = tree.apply([second], :indent) catch _ { return false }
  runs = outcome.outline.runs([first, second]) catch _ { return false }
  (_, edits) = tree.apply_with_edits([second], :indent) catch _ { return false }
  replayed = tree.replay(edits, depth_limit: 1) catch _ { return false }
  undone = replayed.replay(reverse_edits(edits)) catch _ { return false }
  outcome.outline.nodes()[1].parent is not none
    and runs.size == 1
    and replayed.rows == outcome.outline.rows
    and undone.rows == tree.rows
}

fn main() {
  // The built-in types.
  Console.print("{indents(true, false)}")
  Console.print("{indents<u8>(1, 2)}")
  Console.print("{indents<i128>(1, 2)}")
  Console.print("{indents<Char>('a', 'b')}")

  // Types that hold others.
  Console.print("{indents<(Int, Text)>((1, "a"), (2, "a"))}")
  Console.print("{indents<List<u8>>([1], [2])}")
  Console.print("{indents<[u8; 16]>([0; 16], [1; 16])}")
  Console.print("{indents<Int?>(none, 2)}")
  Console.print("{indents(Box.of(1), Box.of(2))}")
  Console.print("{indents<Frozen<Text>>(Frozen.of("a"), Frozen.of("b"))}")

  // A caller's own types, and one whose fields are private to another package.
  Console.print("{indents(Layer { page: 1, name: "a" }, Layer { page: 2, name: "a" })}")
  Console.print("{indents<Item>(:folder(1), :shape("a"))}")
  Console.print("{indents<Side>(:left, :right)}")
  Console.print("{indents<Trail>(:root, :under(:root, 1))}")
  Console.print("{indents<Slug>("a", "b")}")
  Console.print("{indents(NoteId(1), NoteId(2))}")
  Console.print("{indents(idmap.Id<Text>.from_number(1), idmap.Id<Text>.from_number(2))}")
}
END

stet release
test "$(out/main | sort -u)" = true
echo passed
