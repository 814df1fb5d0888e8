# outline
This Stet package rearranges an outline, such as the notes in a note taker, the items in a menu builder or the layers in a drawing. It indents, outdents, moves, groups and dissolves several selected nodes at once, however scattered they are.

It's proved that no command loses or duplicates a node, that none pushes a node past your depth limit, and that an undo straight after a command is exact. Speed, the wording of messages and a few other details are only tested. [What's proved and what's tested](#whats-proved-and-whats-tested) has the whole answer.

## Getting started
You pass an outline, a selection and a command. The package reduces the selection to its topmost nodes, and splits those into *runs* of adjacent siblings. Each run moves with its descendants, or stays put and gets a reason. You get a new outline, and the old one is unchanged.

Add the package to your program with `stet add PATH_TO_THIS_FOLDER local/outline`. This program then indents Apple and Pear:

```stet
import local/outline { Outline, Row }

fn main() {
  notes = Outline<Text>.from_rows([
    Row { id: "Fruit", depth: 0 },
    Row { id: "Apple", depth: 0 },
    Row { id: "Photo", depth: 0, takes_children: false },
    Row { id: "Pear", depth: 0 },
  ])

  outcome = notes.apply(["Apple", "Pear"], :indent, depth_limit: 3)
  for row in outcome.outline.rows { Console.print("{"  ".repeat(row.depth)}{row.id}") }
  for blocked in outcome.blocked {
    Console.print("Can't indent {blocked.run.join(", ")}: {blocked.reason.name}")
  }
}
```

Apple goes under Fruit. Pear stays put, since Photo can't take children:

```text
Fruit
  Apple
Photo
Pear
Can't indent Pear: takes_no_children
```

For a longer example, [demo/main.stet](demo/main.stet) takes a layer panel through five commands. You can also get a command's [edits](#edits), to save, replay or undo.

## Outlines
An outline holds only structure. Its nodes are your own ids, of any type that can be a Map's key, and you keep whatever they stand for.

| Call | What it does |
|-|-|
| `Outline.from_rows(rows)`, `rows` | Reads or gives the nodes in reading order, each with its depth. The top level is 0. |
| `Outline.from_nodes(nodes)`, `nodes()` | Reads or gives the nodes with their parents' ids. Siblings are in the list's order. |
| `ids()` | Gives the ids in reading order. |
| `runs(selection)` | Gives the runs that a command would act on. |
| `apply(selection, command, depth_limit)` | Gives the new `outline`, the `blocked` runs, and the ids that were `added` or `removed`. The limit is optional. |
| `apply_with_edits(selection, command, depth_limit)` | Gives the same outcome, and the edits that lead to it. |
| `replay(edits, depth_limit)` | Gives the outline after any list of edits. The limit is optional. |

Reading fails with `BadOutline` for a repeated id, a missing parent, a cycle, or a child of a node that can't take children. It names the node to mend, which for a cycle is one that's in it.

## Commands
In these examples, `a(b c)` is a node with two children, and the selected nodes are capitals.

| Command | Example | Why a run may be blocked |
|-|-|-|
| `:indent` | `a B C d` → `a(B C) d` | `no_previous_sibling`, `takes_no_children`, `too_deep` |
| `:outdent(:stay)` | `a(b C d)` → `a(b d) C` | `at_top_level` |
| `:outdent(:adopt)` | `a(b C d)` → `a(b) C(d)` | `at_top_level`, `takes_no_children`, `would_adopt_blocked_run` |
| `:move_up` | `a B c D` → `B a D c` | `no_previous_sibling` |
| `:move_down` | `A b C d` → `b A d C` | `no_next_sibling` |
| `:move_to(:last_in("b"))` | `A b(c) D` → `b(c A D)` | `inside_itself`, `takes_no_children`, `too_deep` |
| `:group(["x", "y"])` | `A B c D` → `x(A B) c y(D)` | `too_deep` |
| `:group_together("x")` | `a(b C) d E` → `a(b x(C E)) d` | `too_deep` |
| `:dissolve` | `A(b c) d` → `b c d` | `not_a_container` |

- **An outdent leaves siblings behind.** Those before the run keep their parent. Those after it either `:stay` with that parent too, or the run's last node will `:adopt` them, which keeps the reading order.
- **A run is blocked as a whole,** and keeps its parent, its depth and its order among the nodes that don't move. If several reasons apply, it gets the first in the table. The other runs still move, except for an outdent that would adopt the blocked one.
- **A place** is `:before(id)`, `:after(id)`, `:first_in(id)`, `:last_in(id)`, `:top` or `:bottom`.
- **Group** gives each run its own group, named by the next of the ids that you give. Spare ids are left unused.
- **Group together** makes one group, in the place of the first run that could be grouped where it stands, which is the first that group wouldn't block. Every run, before or after that one, is judged at the depth that it would have in this group, and those that fit move into it, in reading order. With a limit of 1, `a(B) c D` → `a c x(B D)`. If no run could be grouped where it stands, every run is blocked, and there's no group.
- **Dissolve** removes an empty node that can take children, but never one that can't, whose whole run is blocked.
- **The depth limit** is the greatest depth that a command may move a node down to. An outline that's already past it is accepted, so that it can be repaired, and its nodes can still be reordered or outdented.

`apply` fails with `BadRequest` if a selected node or a place isn't in the outline, if there are fewer new ids than runs, or if a new id is already in use.

## Edits
To undo a command without losing what's been done since, keep its edits and replay their reverse, under your usual depth limit.

```stet
import local/outline { Outline, Row, Spot, reverse_edits }

const depth_limit = 1

fn main() {
  notes = Outline<Text>.from_rows([Row { id: "Fruit", depth: 0 }, Row { id: "Apple", depth: 0 }])
  (outcome, edits) = notes.apply_with_edits(["Apple"], :indent, depth_limit)

  // Pear is added later, at the top, and is still there after the undo.
  later = outcome.outline.replay([:insert("Pear", true, Spot {})], depth_limit)
  undone = later.replay(reverse_edits(edits), depth_limit)
  Console.print(undone.ids().join(", "))
}
```
```text
Pear, Fruit, Apple
```

An undo that would push a node past the limit is refused as `:too_deep(id)`. With a limit of 1, if you outdent `a(B)` and then add n under b, the undo is refused, since it would give `a(b(n))`. It can also be refused if your old outline was already past the limit. You can then choose to undo with no limit, though that may take newer nodes past it too.

An `Edit` is a plain value that you can read, build, or put in a type that you save as JSON. A `Spot` is a `parent`, or none at the top level, and the `previous` sibling, or none for the first, as the outline stands when that edit's turn comes.

| Edit | What it does |
|-|-|
| `:insert(id, takes_children, to)` | Adds a node that has no children. |
| `:move(id, from, to)` | Moves a node, with its descendants. |
| `:remove(id, takes_children, from)` | Removes a node that has no children. |

**A command's edits** insert its new groups and remove the nodes that it dissolved. They move only the members of runs that moved, adopted siblings, and the children of dissolved nodes. Inserts and moves come first, in the new reading order, and each takes its node straight to its final spot. A move is left out if its node is already there at its turn. Removes follow, in the old reading order.

**`reverse_edits(edits)`** puts the last edit first, exchanges inserts and removes, and exchanges each move's two spots.

**`replay`** is all or nothing. It fails with `BadReplay`, whose `:does_not_fit(position, reason)` has the first edit that doesn't fit, counting from 0, and the first of these that applies:

| Reason | When |
|-|-|
| `unknown_node` | The node to move or remove isn't there, or one that's named in a spot isn't. |
| `id_in_use` | The node to insert is already there. |
| `out_of_date` | The node isn't at the spot that it leaves, or the node to remove differs in whether it takes children, or the new spot's sibling is the node itself or isn't a child of that spot's parent. |
| `inside_itself` | The new parent is the node, or one of its descendants. |
| `takes_no_children` | The new parent can't have any. |
| `has_children` | The node to remove still has some. |

An empty list changes nothing, and nor does a move to the node's own spot. The depth limit is judged only on the result, once every edit has fitted. `:too_deep(id)` names the first node in reading order that ends past the limit, and is either new or deeper than it was.

**Copies are only sure to agree if they start from the same outline and replay the same edits in the same order.** A replay that succeeds doesn't show that they agree. On `a b c d`, if one user moves b to the top while another moves d there, each can replay the other's edits, and they're left with `d b a c` and `b d a c`.

## Speed
Each call reads the whole outline, however little is selected, and none recurses.

**In a native build,** on a million nodes, a command takes about 0.1 to 0.3 s with Int ids, and up to 0.8 s with ids of 36 characters. With half selected, `apply_with_edits` takes about 1 s with Int ids and 2.5 s with ids of 36 characters, whatever the shape. Replaying those edits takes about half as long, up to 50 levels deep. To move a node that has children, a replay climbs from its new parent to the top, so many such moves are slow in an outline that's thousands of levels deep.

**In a JavaScript build, as on a web page,** calls take several times as long. These times are for an indent with short Text ids, and were measured by [slow/times.stet](slow/times.stet) on a release, in Node 22. A browser's will vary with its engine and its machine.

| Nodes | Selected | `apply` | `apply_with_edits` |
|-:|-|-:|-:|
| 10,000 | one | 0.01 s | 0.04 s |
| 10,000 | half | 0.01 s | 0.03 s |
| 100,000 | one | 0.04 s | 0.3 s |
| 100,000 | half | 0.13 s | 0.5 s |
| 1,000,000 | one | 0.5 s | 4.2 s |
| 1,000,000 | half | 2.6 s | 9 s |

## What's proved and what's tested
**In short, it's proved** that commands and replays give the outlines that this page describes, that they never lose or duplicate a node or push one past your limit, that an undo straight afterward is exact, and that no call panics.

**These are only tested:**
- Calls are fast enough for a million nodes.
- The messages are worded as they should be.
- Each of a command's edits goes straight to its node's final spot, and needless moves are left out.
- Which fault `apply` reports when a request has several is tested for a few pairs. Only `replay` promises an order.

The proofs cover every outline, selection, command, list of edits and depth limit. The code is the same for every type of id, but each proof is checked only with Text ids, Int ids or both. The claims are in [outline.stet](outline.stet) and [proved.stet](proved.stet), the terms that they use are in editing/, and the longer arguments are in proofs/.

### Proved of commands
- The runs are exactly the selection's topmost nodes, with adjacent siblings kept together.
- Just the runs that can't move are reported, in reading order, each with its first reason. The others move, and every node ends up exactly where the command calls for. †
- No node is lost or duplicated. Only dissolve removes any, and only selected ones. Only groups are added, and they take your ids in order. `added` and `removed` list them in reading order.
- A blocked run stays put. A node with a selected ancestor stays under its parent, unless that was dissolved, and selecting it too makes no difference.
- The other nodes keep their depths and their order, and their parents unless they're adopted.
- Neither indenting nor `:outdent(:adopt)` changes the reading order, and indenting takes a node down by one level at most.
- The result is properly nested, and every node keeps its `takes_children`. Each is within the limit, or no deeper than it was.
- Group together makes its one group exactly when group would make any, and keeps the reading order inside it. A blocked run has no effect on the others, and a single run is treated just as group treats it.
- `apply` fails exactly when [Commands](#commands) says, and what the failure says is true.

### Proved of edits
- `apply_with_edits` has the same outcome or failure as `apply`. Replaying its edits on the old outline, under the same limit, gives exactly the new one.
- The edits are in the order given under [Edits](#edits). No node has two, and a blocked run has none.
- Straight after any command or replay, the reversed edits give back exactly the old outline. That holds with no limit, and under your limit if the old outline was within it.
- Whatever the edits, a replay that succeeds gives a properly nested outline, with no id twice and no node pushed past the limit.
- A replay puts each node where the edits say, or else fails with the first edit that doesn't fit, or the first node that's too deep. †

### Proved of reading and writing
- `from_rows` and `from_nodes` accept every list that makes an outline, and keep its nodes, their parents and the order of siblings. They refuse any other list, and name a node that's at fault.
- `from_nodes` reads `nodes()` back as the same outline.

† These are proved against a second statement of this page's rules, in [editing/request.stet](editing/request.stet) for commands and [editing/stage.stet](editing/stage.stet) for edits. A mistake that's both there and in the code wouldn't be caught.

### Proved again in your release
No call panics or loops forever, short of running out of memory, or out of stack in comparing ids of a recursive type that are nested very deeply. When you release your program, Stet proves again that no call panics, for each type of id that you use. That can take a minute or two the first time, and your release stops if it finds no proof. [slow/other-ids.sh](slow/other-ids.sh) tests that it finds one for 17 more types.

### The tests
The tests compare every command and its edits with a plain model, on every selection in every outline of up to five nodes, and on larger generated ones. `replay` is compared with it for every edit to an outline of up to four nodes, and for long lists of edits. `from_rows` and `from_nodes` are tried on every list of up to four items, good or bad. Scripts run each command on a million nodes, and run this page's samples.
