import json { Json }
import outline { Edit, Spot, reverse_edits }
import ./notation { parse_edits }

test "reversed edits come last first, and each is its own opposite" {
  edits = parse_edits("insert x -a; move b -x x-; remove c. -x")
  expect reverse_edits(edits) == parse_edits("insert c. -x; move b x- -x; remove x -a")
}

test "reversing twice gives the same edits" (edits: List<Edit<Text>>) {
  expect reverse_edits(reverse_edits(edits)) == edits
}

data History is Json { edits: List<Edit<Text>> }

test "a caller can build edits, and save them" {
  history = History { edits: [:move("b", Spot { previous: "a" }, Spot { parent: "a" })] }
  expect history.edits == parse_edits("move b -a a-")
  expect json.decode<History>(json.encode(history)) == history
}
