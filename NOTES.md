# Notes

## Open questions about the spec
None.

## Rules that must always hold
1. No command or replay loses or duplicates a node. Of the commands, only dissolve removes nodes, and only ones that I selected, and group together adds one at most.
2. Indenting never changes the order in which I read the outline, and the nodes in group together's new group read in the order that they had before.
3. If I select a node along with its ancestor, it moves only once, with that ancestor.
4. A run that can't move stays put, and I'm told why. The other runs still move. In group together, a blocked run has no effect on them at all: if I leave it and everything under it out of my selection, I get the same outline and the same edits.
5. No command or replay pushes a node past my depth limit, or adds one there.
6. Whatever command or edits I pass, I get a proper outline or a refusal. A node that can't take children never gets any.
7. The nodes that I didn't select, and that aren't under one that I did, keep their order and their depths. No command changes whether a node takes children.
8. If I save an outline as nodes with their parents, it reads back the same.
9. If a call is refused, what I'm told is true, and any node that it names is at fault.
10. Replaying a command's edits on the old outline, under the same depth limit, gives exactly the new one. No node has two edits, and a blocked run has none.
11. Straight after any command or replay, replaying the reversed edits succeeds, and gives back exactly what I started with. That holds with no limit, and under my limit if my outline was within it.
12. Group together makes a group exactly when some run could be grouped where it stands. If my selection is a single run, it has exactly the outcome and the edits of group with that id.
13. No call panics, even though that makes a caller's first release slower.

## Other rules
- A drop inside one of the selection's own runs blocks only that run, and the others move into it.
- A place may be marked by a selected node. The runs then gather at that gap, and a run that's already there counts as moved.
- Moving up or down never takes a run out of its parent.
- A parent that a command leaves with no children stays where it is.
- A new group can take children. A run that's too deep to group uses no id, but still counts toward the ids that are needed.
- Spare ids for groups have to be unused and distinct too.
- A run that's already past the depth limit joins group together's group if that takes it no deeper.
- An empty selection changes nothing.
- An insert whose spot names the new node itself is refused as an unknown node, since that node isn't there yet.
- Once an edit has removed a node, a later one may use its id again. If one replay does both, the node isn't new, and for the depth limit it's compared with the depth that it had when the replay began.
