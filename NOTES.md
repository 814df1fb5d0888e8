# Notes

## Open questions about the spec
None.

## Rules that must always hold
1. No command loses or duplicates a node. Only dissolve removes nodes, and only ones that I selected.
2. Indenting never changes the order in which I read the outline.
3. If I select a node along with its ancestor, it moves only once, with that ancestor.
4. A run that can't move stays put, and I'm told why. The other runs still move.
5. No command or replay pushes a node past my depth limit, or adds one there.
6. What I get back is still an outline, and a node that can't take children never gets any.
7. The nodes that I didn't select, and that aren't under one that I did, keep their order and their depths. No command changes whether a node takes children.
8. If I save an outline as nodes with their parents, it reads back the same.
9. If a call is refused, what I'm told is true, and any node that it names is at fault.
10. Replaying a command's edits on the old outline, under the same depth limit, gives exactly the new one. No node has two edits, and a blocked run has none.
11. After any replay that succeeds, replaying the reversed edits with no limit gives back exactly what I started with.
12. Whatever edits I pass, I get a true refusal or a proper outline, with no node lost or duplicated.
13. No call panics, even though that makes a caller's first release slower.
14. Group together adds one node at most, and removes none.
15. The nodes in its new group read in the order that they had before.
16. If my selection is a single run, group together has exactly the outcome and the edits of group with that id.
17. In group together, a blocked run has no effect on the others. If I leave it and everything under it out of my selection, I get the same outline and the same edits.
18. Group together makes a group exactly when some run could be grouped where it stands.
19. If my outline was within my limit, then straight after any command or replay, undoing under that limit succeeds and gives it back exactly.

## Other rules
- The siblings "left behind" are those that follow an outdented run. The command says whether they stay with their parent, or the run's last node adopts them.
- A run that "stays put" keeps its parent, its depth and its order among the nodes that don't move. So an outdent that would adopt a blocked run is blocked too.
- "Move" covers one step up or down among siblings, and a move to a named place, as in drag and drop.
- A drop inside one of the selection's own runs blocks only that run, and the others move into it.
- Group makes one group for each run of a scattered selection, and group together makes one for them all.
- A run that's already past the depth limit joins group together's group if that takes it no deeper.
- A parent that a command leaves with no children stays where it is.
- Dissolving never deletes a node that can't take children, and its whole run is blocked. An empty node that can take children is removed.
- An outline that's already past the depth limit is accepted, so that it can be repaired. The limit only stops a node from going deeper.
- If several reasons apply to a run, it gets the first that README.md lists for the command.
- Moving up or down never takes a run out of its parent.
- A place may be marked by a selected node. The runs then gather at that gap, and a run that's already there counts as moved.
- A new group can take children. A run that's too deep to group uses no id, but still counts toward the ids that are needed.
- Spare ids for groups have to be unused and distinct too.
- An empty selection changes nothing.
- An insert whose spot names the new node itself is refused as an unknown node, since that node isn't there yet.
- Once an edit has removed a node, a later one may use its id again.
- An id that one replay removes and then inserts again isn't new. For the depth limit, it's compared with the depth that it had when the replay began.
