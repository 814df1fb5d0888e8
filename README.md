# outline
A Stet package that indents, outdents, moves, groups and dissolves several selected nodes of an outline at once, for note takers, menu builders and layer panels.

You pass an outline, a selection and a command. The selection is reduced to its topmost nodes, and those are split into *runs* of adjacent siblings. Each run moves with its descendants, or stays put and gets a reason. You get a new outline, and the old one is unchanged, so you can keep it for undo.

Add the package with `stet add PATH_TO_THIS_FOLDER local/outline`, and then:

```stet
import local/outline { Outline, Row }

fn main() {
  notes = Outline<Text>.from_rows([
    Row { id: "Fruit", depth: 0 },
    Row { id: "Apple", depth: 0 },
    Row { id: "Photo", depth: 0, takes_children: false },
    Row { id: "Pear", depth: 0 },
  ])

  outcome = notes.apply(["Apple", "Pear"], :indent, depth_limit: 3)
  for row in outcome.outline.rows { Console.print("{"  ".repeat(row.depth)}{row.id}") }
  for blocked in outcome.blocked {
    Console.print("Can't indent {blocked.run.join(", ")}: {blocked.reason.name}")
  }
}
```
```text
Fruit
  Apple
Photo
Pear
Can't indent Pear: takes_no_children
```
[demo/main.stet](demo/main.stet) takes a layer panel through five commands.

## Outlines
An outline holds only structure. Its nodes are your own ids, of any type that can be a Map's key, and you keep whatever they stand for.

| Call | What it does |
|-|-|
| `Outline.from_rows(rows)`, `rows` | Reads or gives the nodes in reading order, each with its depth. The top level is 0. |
| `Outline.from_nodes(nodes)`, `nodes()` | Reads or gives the nodes with their parents' ids. Siblings are in the list's order. |
| `ids()` | Gives the ids in reading order. |
| `runs(selection)` | Gives the runs that a command would act on. |
| `apply(selection, command, depth_limit)` | Gives the new `outline`, the `blocked` runs, and the ids that were `added` or `removed`. The limit is optional. |

Reading fails with `BadOutline` for a repeated id, a missing parent, a cycle, or a child of a node that can't take children. It names the node to mend, which for a cycle is one that's in it.

## Commands
In these examples, `a(b c)` is a node with two children, and the selected nodes are capitals.

| Command | Example | Why a run may be blocked |
|-|-|-|
| `:indent` | `a B C d` → `a(B C) d` | `no_previous_sibling`, `takes_no_children`, `too_deep` |
| `:outdent(:stay)` | `a(b C d)` → `a(b d) C` | `at_top_level` |
| `:outdent(:adopt)` | `a(b C d)` → `a(b) C(d)` | `at_top_level`, `takes_no_children`, `would_adopt_blocked_run` |
| `:move_up` | `a B c D` → `B a D c` | `no_previous_sibling` |
| `:move_down` | `A b C d` → `b A d C` | `no_next_sibling` |
| `:move_to(:last_in("b"))` | `A b(c) D` → `b(c A D)` | `inside_itself`, `takes_no_children`, `too_deep` |
| `:group(["x", "y"])` | `A B c D` → `x(A B) c y(D)` | `too_deep` |
| `:dissolve` | `A(b c) d` → `b c d` | `not_a_container` |

- **The siblings left behind.** Those before an outdented run keep their parent. Those after it either `:stay` with that parent too, or the run's last node will `:adopt` them, which keeps the reading order.
- **A run is blocked as a whole,** and keeps its parent and its depth. The other runs still move, except for an outdent that would adopt the blocked one.
- **A place** is `:before(id)`, `:after(id)`, `:first_in(id)`, `:last_in(id)`, `:top` or `:bottom`.
- **Each run gets its own group,** named by the next of the ids that you give. Spare ids are left unused. To make one group of a scattered selection, first move it to one place.
- **Dissolve** removes an empty node that can take children, but never one that can't.
- **The depth limit** is the greatest depth that a command may move a node down to. Nodes that are already past it can still be reordered or outdented.

`apply` fails with `BadRequest` if a selected node or a place isn't in the outline, if there are fewer new ids than runs, or if a new id is already in use.

Each call reads the whole outline, and none recurses. On a million nodes, a command takes about 0.1 to 0.3 s with Int ids, and up to 0.8 s with ids of 36 characters.

## What's proved
These hold for every outline, selection, command and depth limit. The code is the same for every type of id, and the proofs are checked for Text and Int, or for Text alone where that's said.

**What a command never does**
- No node is lost or duplicated: the new outline has the old ids, plus those in `added`, less those in `removed`, each exactly once. Only dissolve removes nodes, and only selected ones. Only group adds any, and only with ids that you gave.
- Each node of a blocked run keeps its parent and its depth. It never changes places with another blocked node, or with one that wasn't asked to move.
- A node with a selected ancestor stays under its parent, unless that parent was dissolved.
- Selecting such a node as well makes no difference to the outcome, and nor do the selection's order and repeats (for Text).
- Nodes that aren't selected, and have no selected ancestor, keep their depths and their order. They keep their parents too, except that under `:outdent(:adopt)` a node goes to the nearest selected sibling before it, if that one moved.
- Indenting never changes the reading order, and nor does `:outdent(:adopt)`. Indenting takes a node down by one level at most.
- Every node ends up within the depth limit, or no deeper than it was.
- The result is properly nested. Every node keeps its `takes_children`, and one that can't take children has none.

**What a command does**
- The runs are exactly the selection's topmost nodes, with adjacent siblings kept together.
- `blocked` has exactly the runs that the table above refuses, in reading order, each with the first reason that applies.
- Every other run moves. Each node ends up at the depth and in the order that the command calls for, which leaves only one possible outline.
- The groups take your ids in order, from top to bottom. `added` and `removed` are in reading order.
- `apply` fails exactly when a selected node or the place isn't in the outline, or a group's ids are too few, repeated or already in use. The failure is one that applies, and has an id that's at fault, or the number of ids needed.

Which runs are blocked, and where the others go, is proved against [editing/request.stet](editing/request.stet), which restates the table, so the proof would share a mistake in that file. The first list doesn't depend on its rules.

**Reading and writing**
- `from_rows` and `from_nodes` accept every list that makes an outline, and no other. A failure names a node that has that fault.
- `from_rows` keeps the rows as they are. `from_nodes` keeps every node, its parent, its `takes_children` and the order of siblings.
- `ids()` gives the reading order. `nodes()` gives every node with its parent, and `from_nodes` reads that back as the same outline (for Text).

**No call panics or loops forever,** short of running out of memory, or out of stack in comparing ids of a recursive type that are nested very deeply. Your own release proves the part about panics again for each type of id that you use, which takes about half a minute the first time. That it finds those proofs for every type is only tested: [slow/other-ids.sh](slow/other-ids.sh) tries 17 more types, so run it after you change or prune a proof.

**Not proved:** speed, the wording of messages, and which fault is reported when there are several.

**Tests.** Every command is compared with a plain model on every outline of up to five nodes, with every selection and depth limit, and on larger generated outlines. `from_rows` and `from_nodes` are compared with a plain reading of every list of up to four items, good or bad. A script runs each command on a million nodes.

The claims are in [outline.stet](outline.stet) and [proved.stet](proved.stet), the terms that they use are in editing/, and the longer arguments are in proofs/.
