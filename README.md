# outline
A Stet package that indents, outdents, moves, groups and dissolves several selected nodes of an outline at once, for note takers, menu builders and layer panels.

You pass an outline, a selection and a command. The selection is reduced to its topmost nodes, and those are split into *runs* of adjacent siblings. Each run moves with its descendants, or stays put and gets a reason. You get a new outline, and the old one is unchanged, so you can keep it for undo.

Add the package with `stet add PATH_TO_THIS_FOLDER local/outline`, and then:

```stet
import local/outline { Outline, Row }

fn main() {
  notes = Outline<Text>.from_rows([
    Row { id: "Fruit", depth: 0 },
    Row { id: "Apple", depth: 0 },
    Row { id: "Photo", depth: 0, takes_children: false },
    Row { id: "Pear", depth: 0 },
  ])

  outcome = notes.apply(["Apple", "Pear"], :indent, depth_limit: 3)
  for row in outcome.outline.rows { Console.print("{"  ".repeat(row.depth)}{row.id}") }
  for blocked in outcome.blocked {
    Console.print("Can't indent {blocked.run.join(", ")}: {blocked.reason.name}")
  }
}
```
```text
Fruit
  Apple
Photo
Pear
Can't indent Pear: takes_no_children
```
[demo/main.stet](demo/main.stet) takes a layer panel through five commands.

## Outlines
An outline holds only structure. Its nodes are your own ids, of any type that can be a Map's key, and you keep whatever they stand for.

| Call | What it does |
|-|-|
| `Outline.from_rows(rows)`, `rows` | Reads or gives the nodes in reading order, each with its depth. The top level is 0. |
| `Outline.from_nodes(nodes)`, `nodes()` | Reads or gives the nodes with their parents' ids. Siblings are in the list's order. |
| `ids()` | Gives the ids in reading order. |
| `runs(selection)` | Gives the runs that a command would act on. |
| `apply(selection, command, depth_limit)` | Gives the new `outline`, the `blocked` runs, and the ids that were `added` or `removed`. The limit is optional. |

Reading fails with `BadOutline` for a repeated id, a missing parent, a cycle, or a child of a node that can't take children.

## Commands
In these examples, `a(b c)` is a node with two children, and the selected nodes are capitals.

| Command | Example | Why a run may be blocked |
|-|-|-|
| `:indent` | `a B C d` → `a(B C) d` | `no_previous_sibling`, `takes_no_children`, `too_deep` |
| `:outdent(:stay)` | `a(b C d)` → `a(b d) C` | `at_top_level` |
| `:outdent(:adopt)` | `a(b C d)` → `a(b) C(d)` | `at_top_level`, `takes_no_children`, `would_adopt_blocked_run` |
| `:move_up` | `a B c D` → `B a D c` | `no_previous_sibling` |
| `:move_down` | `A b C d` → `b A d C` | `no_next_sibling` |
| `:move_to(:last_in("b"))` | `A b(c) D` → `b(c A D)` | `inside_itself`, `takes_no_children`, `too_deep` |
| `:group(["x", "y"])` | `A B c D` → `x(A B) c y(D)` | `too_deep` |
| `:dissolve` | `A(b c) d` → `b c d` | `not_a_container` |

- **The siblings left behind.** Those before an outdented run keep their parent. Those after it either `:stay` with that parent too, or the run's last node will `:adopt` them, which keeps the reading order.
- **A run is blocked as a whole,** and keeps its parent and its depth. The other runs still move, except for an outdent that would adopt the blocked one.
- **A place** is `:before(id)`, `:after(id)`, `:first_in(id)`, `:last_in(id)`, `:top` or `:bottom`.
- **Each run gets its own group,** named by the next of the ids that you give. Spare ids are left unused. To make one group of a scattered selection, first move it to one place.
- **Dissolve** removes an empty node that can take children, but never one that can't.
- **The depth limit** is the greatest depth that a command may move a node down to. Nodes that are already past it can still be reordered or outdented.

`apply` fails with `BadRequest` if a selected node or a place isn't in the outline, if there are fewer new ids than runs, or if a new id is already in use.

Each call reads the whole outline, and none recurses. On a million nodes, a command takes about 0.05 to 0.2 s.

## What's proved
These hold whenever `apply` returns an outcome. The code is the same for every type of id, and the proofs are checked for Text.
- No node is lost or duplicated: the new outline has the old ids, plus those in `added`, less those in `removed`, each exactly once.
- Only dissolve removes nodes, and only selected ones. Only group adds any, and only with ids that you gave.
- Indenting never changes the reading order, and nor does `:outdent(:adopt)`.
- Indenting takes a node down by at most one level, however many of its ancestors are selected. If no run is blocked, every selected node goes down by exactly one.
- Every node ends up within the depth limit, or no deeper than it was.

It's also proved that a command other than `:move_to` and `:group` fails exactly when a selected node isn't in the outline.

**Checked on every call:** the new outline is properly nested, and no node that can't take children has any. A bug there would panic. That no call panics is only tested.

**Only tested:** where each run lands, which runs are blocked and why, that they stay put, that descendants travel with their ancestor, and the conversion to and from parents' ids. Every command is compared with a plain model on every outline of up to five nodes, with every selection, and on larger generated outlines. A script runs each command on a million nodes.
