# outline
A Stet package that indents, outdents, moves, groups and dissolves several selected nodes of an outline at once, for note takers, menu builders and layer panels.

You pass an outline, a selection and a command. The selection is reduced to its topmost nodes, and those are split into *runs* of adjacent siblings. Each run moves with its descendants, or stays put and gets a reason. You get a new outline, and the old one is unchanged. You can also get the command's [edits](#edits), to save, replay or undo.

Add the package with `stet add PATH_TO_THIS_FOLDER local/outline`, and then:

```stet
import local/outline { Outline, Row }

fn main() {
  notes = Outline<Text>.from_rows([
    Row { id: "Fruit", depth: 0 },
    Row { id: "Apple", depth: 0 },
    Row { id: "Photo", depth: 0, takes_children: false },
    Row { id: "Pear", depth: 0 },
  ])

  outcome = notes.apply(["Apple", "Pear"], :indent, depth_limit: 3)
  for row in outcome.outline.rows { Console.print("{"  ".repeat(row.depth)}{row.id}") }
  for blocked in outcome.blocked {
    Console.print("Can't indent {blocked.run.join(", ")}: {blocked.reason.name}")
  }
}
```
```text
Fruit
  Apple
Photo
Pear
Can't indent Pear: takes_no_children
```
[demo/main.stet](demo/main.stet) takes a layer panel through five commands.

## Outlines
An outline holds only structure. Its nodes are your own ids, of any type that can be a Map's key, and you keep whatever they stand for.

| Call | What it does |
|-|-|
| `Outline.from_rows(rows)`, `rows` | Reads or gives the nodes in reading order, each with its depth. The top level is 0. |
| `Outline.from_nodes(nodes)`, `nodes()` | Reads or gives the nodes with their parents' ids. Siblings are in the list's order. |
| `ids()` | Gives the ids in reading order. |
| `runs(selection)` | Gives the runs that a command would act on. |
| `apply(selection, command, depth_limit)` | Gives the new `outline`, the `blocked` runs, and the ids that were `added` or `removed`. The limit is optional. |
| `apply_with_edits(selection, command, depth_limit)` | Gives the same outcome, and the edits that lead to it. |
| `replay(edits, depth_limit)` | Gives the outline after any list of edits. The limit is optional. |

Reading fails with `BadOutline` for a repeated id, a missing parent, a cycle, or a child of a node that can't take children. It names the node to mend, which for a cycle is one that's in it.

## Commands
In these examples, `a(b c)` is a node with two children, and the selected nodes are capitals.

| Command | Example | Why a run may be blocked |
|-|-|-|
| `:indent` | `a B C d` → `a(B C) d` | `no_previous_sibling`, `takes_no_children`, `too_deep` |
| `:outdent(:stay)` | `a(b C d)` → `a(b d) C` | `at_top_level` |
| `:outdent(:adopt)` | `a(b C d)` → `a(b) C(d)` | `at_top_level`, `takes_no_children`, `would_adopt_blocked_run` |
| `:move_up` | `a B c D` → `B a D c` | `no_previous_sibling` |
| `:move_down` | `A b C d` → `b A d C` | `no_next_sibling` |
| `:move_to(:last_in("b"))` | `A b(c) D` → `b(c A D)` | `inside_itself`, `takes_no_children`, `too_deep` |
| `:group(["x", "y"])` | `A B c D` → `x(A B) c y(D)` | `too_deep` |
| `:group_together("x")` | `a(b C) d E` → `a(b x(C E)) d` | `too_deep` |
| `:dissolve` | `A(b c) d` → `b c d` | `not_a_container` |

- **The siblings left behind.** Those before an outdented run keep their parent. Those after it either `:stay` with that parent too, or the run's last node will `:adopt` them, which keeps the reading order.
- **A run is blocked as a whole,** and keeps its parent and its depth. The other runs still move, except for an outdent that would adopt the blocked one.
- **A place** is `:before(id)`, `:after(id)`, `:first_in(id)`, `:last_in(id)`, `:top` or `:bottom`.
- **Group** gives each run its own group, named by the next of the ids that you give. Spare ids are left unused.
- **Group together** makes one group, in the place of the first run that could be grouped where it stands, which is the first that group wouldn't block. Every run, before or after that one, is judged at the depth that it would have in this group, and those that fit move into it, in reading order. With a limit of 1, `a(B) c D` → `a c x(B D)`. If no run could be grouped where it stands, every run is blocked, and there's no group.
- **Dissolve** removes an empty node that can take children, but never one that can't.
- **The depth limit** is the greatest depth that a command may move a node down to. Nodes that are already past it can still be reordered or outdented.

`apply` fails with `BadRequest` if a selected node or a place isn't in the outline, if there are fewer new ids than runs, or if a new id is already in use.

## Edits
To undo a command without losing what's been done since, keep its edits and replay their reverse, under your usual depth limit.

```stet
import local/outline { Outline, Row, Spot, reverse_edits }

const depth_limit = 1

fn main() {
  notes = Outline<Text>.from_rows([Row { id: "Fruit", depth: 0 }, Row { id: "Apple", depth: 0 }])
  (outcome, edits) = notes.apply_with_edits(["Apple"], :indent, depth_limit)

  // Pear is added later, at the top, and is still there after the undo.
  later = outcome.outline.replay([:insert("Pear", true, Spot {})], depth_limit)
  undone = later.replay(reverse_edits(edits), depth_limit)
  Console.print(undone.ids().join(", "))
}
```
```text
Pear, Fruit, Apple
```

An undo that would push a node past the limit is refused as `:too_deep(id)`. With a limit of 1, if you outdent `a(B)` and then add n under b, the undo is refused, since it would give `a(b(n))`. It can also be refused if your old outline was already past the limit. You can then choose to undo with no limit, though that may take newer nodes past it too.

An `Edit` is a plain value that you can read, build, or put in a type that you save as JSON. A `Spot` is a `parent`, or none at the top level, and the `previous` sibling, or none for the first, as the outline stands when that edit's turn comes.

| Edit | What it does |
|-|-|
| `:insert(id, takes_children, to)` | Adds a node that has no children. |
| `:move(id, from, to)` | Moves a node, with its descendants. |
| `:remove(id, takes_children, from)` | Removes a node that has no children. |

**A command's edits** insert its new groups and remove the nodes that it dissolved. They move only the members of runs that moved, adopted siblings, and the children of dissolved nodes. Inserts and moves come first, in the new reading order, and each takes its node straight to its final spot. A move is left out if its node is already there at its turn. Removes follow, in the old reading order.

**`reverse_edits(edits)`** puts the last edit first, exchanges inserts and removes, and exchanges each move's two spots.

**`replay`** is all or nothing. It fails with `BadReplay`, whose `:does_not_fit(position, reason)` has the first edit that doesn't fit, counting from 0, and the first of these that applies:

| Reason | When |
|-|-|
| `unknown_node` | The node to move or remove isn't there, or one that's named in a spot isn't. |
| `id_in_use` | The node to insert is already there. |
| `out_of_date` | The node isn't at the spot that it leaves, or the node to remove differs in whether it takes children, or the new spot's sibling is the node itself or isn't a child of that spot's parent. |
| `inside_itself` | The new parent is the node, or one of its descendants. |
| `takes_no_children` | The new parent can't have any. |
| `has_children` | The node to remove still has some. |

An empty list changes nothing, and nor does a move to the node's own spot. The depth limit is judged only on the result, once every edit has fitted. `:too_deep(id)` names the first node in reading order that ends past the limit, and is either new or deeper than it was.

**Copies are only sure to agree if they start from the same outline and replay the same edits in the same order.** A replay that succeeds doesn't show that they agree. On `a b c d`, if one user moves b to the top while another moves d there, each can replay the other's edits, and they're left with `d b a c` and `b d a c`.

## Speed
Each call reads the whole outline, however little is selected, and none recurses.

**In a native build,** on a million nodes, a command takes about 0.1 to 0.3 s with Int ids, and up to 0.8 s with ids of 36 characters. With half selected, `apply_with_edits` takes about 1 s with Int ids and 2.5 s with ids of 36 characters, whatever the shape. Replaying those edits takes about half as long, up to 50 levels deep. To move a node that has children, a replay climbs from its new parent to the top, so many such moves are slow in an outline that's thousands of levels deep.

**In a JavaScript build, as on a web page,** calls take several times as long. These times are for an indent with short Text ids, and were measured by [slow/times.stet](slow/times.stet) on a release, in Node 22. A browser's will vary with its engine and its machine.

| Nodes | Selected | `apply` | `apply_with_edits` |
|-:|-|-:|-:|
| 10,000 | one | 0.01 s | 0.04 s |
| 10,000 | half | 0.01 s | 0.03 s |
| 100,000 | one | 0.04 s | 0.3 s |
| 100,000 | half | 0.13 s | 0.5 s |
| 1,000,000 | one | 0.5 s | 4.2 s |
| 1,000,000 | half | 2.6 s | 9 s |

## What's proved
These hold for every outline, selection, command, list of edits and depth limit. The code is the same for every type of id, but each proof is checked only with Text ids, Int ids or both.

**What a command never does**
- No node is lost or duplicated: the new outline has the old ids, plus those in `added`, less those in `removed`, each exactly once. Only dissolve removes nodes, and only selected ones. Only the two group commands add any, and only with ids that you gave.
- Each node of a blocked run keeps its parent and its depth. It never changes places with another blocked node, or with one that wasn't asked to move.
- A node with a selected ancestor stays under its parent, unless that parent was dissolved.
- If a node is selected, selecting its descendants too makes no difference to the outcome. Nor do the selection's order and repeats.
- Nodes that aren't selected, and have no selected ancestor, keep their depths and their order. They keep their parents too, except that under `:outdent(:adopt)` a node goes to the nearest selected sibling before it, if that one moved.
- Indenting never changes the reading order, and nor does `:outdent(:adopt)`. Indenting takes a node down by one level at most.
- Group together adds one node at most, and removes none. The nodes in its group read in the order that they had before.
- In group together, a blocked run has no effect on the others. Leaving it and everything under it out of the selection gives the same outline and the same edits.
- Every node ends up within the depth limit, or no deeper than it was.
- The result is properly nested. Every node keeps its `takes_children`, and one that can't take children has none.

**What a command does**
- The runs are exactly the selection's topmost nodes, with adjacent siblings kept together.
- `blocked` has exactly the runs that can't move, in reading order, each with the first reason that applies in the table of [commands](#commands). †
- Every other run moves, and each node ends up exactly where the command calls for. †
- The groups take your ids in order, from top to bottom. `added` and `removed` are in reading order.
- Group together makes its group exactly when a run moves, and that's exactly when group would make any. If the selection is a single run, it has the same outcome and edits as group with that id, or the same failure.
- `apply` fails exactly when a selected node or the place isn't in the outline, or a group's ids are too few, repeated or already in use. The failure names an id that's at fault, or says how many ids are needed.

**Edits**
- Replaying a command's edits on the old outline, under the same depth limit, succeeds and gives exactly the new one.
- No node has two edits, and a blocked run has none. A node that keeps its parent has none either, unless it's a member of a run that moved. The edits are in the order given under [Edits](#edits).
- `apply_with_edits` has the same outcome or failure as `apply`.
- If your outline was within your limit, then straight after any command or replay, replaying the reversed edits under that limit succeeds, and gives it back exactly. With no limit, that holds for every outline. If the outline has changed since, the undo may be refused.
- Whatever the edits, a replay that succeeds gives a properly nested outline, with no id twice. No node in it is past the limit, unless it was at least that deep before.
- That outline has just the nodes that the edits leave, each at the spot that they give it. †
- A replay fails exactly when an edit doesn't fit or the result is too deep. It names the first such edit and its first reason, or the first node that's too deep. †

**Reading and writing**
- `from_rows` and `from_nodes` accept every list that makes an outline, and no other. A failure names a node that has that fault.
- `from_rows` keeps the rows as they are. `from_nodes` keeps every node, its parent, its `takes_children` and the order of siblings.
- `ids()` gives the reading order. `nodes()` gives every node with its parent, and `from_nodes` reads that back as the same outline.

† These are proved against a second statement of this page's rules, in [editing/request.stet](editing/request.stet) for commands and [editing/stage.stet](editing/stage.stet) for edits. A mistake that's both there and in the code wouldn't be caught.

**No call panics or loops forever,** short of running out of memory, or out of stack in comparing ids of a recursive type that are nested very deeply. When you release your program, Stet proves again that no call panics, for each type of id that you use. That can take a minute or two the first time, and your release stops if it finds no proof. [slow/other-ids.sh](slow/other-ids.sh) tests that it finds one for 17 more types, so run it after you change or prune a proof.

**Not proved:** speed, the wording of messages, and which fault is reported when a call other than `replay` has several. It's only tested that each of a command's edits goes straight to its node's final spot, and that needless moves are left out.

**Tests.** Every command is compared with a plain model on every outline of up to five nodes, with every selection and depth limit, and on larger generated outlines. `from_rows` and `from_nodes` are compared with a plain reading of every list of up to four items, good or bad. Each command's edits are compared with the model's on every outline of up to five nodes, and under depth limits on larger ones. Those of group together are compared on every outline of up to six nodes, under every limit. `replay` is compared with it for every single edit to an outline of up to four nodes, and for long lists of edits. Scripts run each command on a million nodes, and get, replay and undo its edits. Another runs this page's samples.

The claims are in [outline.stet](outline.stet) and [proved.stet](proved.stet), the terms that they use are in editing/, and the longer arguments are in proofs/.
