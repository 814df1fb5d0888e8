# Notes

## Open questions about the spec
SPEC.md is a short brief. These are the readings that were chosen, for the owner to confirm.

- **Which siblings are "left behind"?** Those that follow an outdented run. The caller states the policy in the command: they stay with their parent, or the run's last node adopts them.
- **What does "stays put" mean when other runs move?** A blocked run keeps its parent, its depth and its order among the nodes that don't move. So an outdent that would adopt a blocked run is blocked too.
- **What does "move" cover?** One step up or down among siblings, and a move to a named place, as in drag and drop.
- **What if I drop a selection inside one of its own runs?** Only that run is blocked, and the others move into it. The alternative is to block the whole drop.
- **Does a scattered selection make one group or several?** One for each run, since the brief treats each run separately.
- **Does dissolving delete a node that can't take children?** No. Such a node is content and not a container, so its whole run is blocked. An empty node that can take children is removed.
- **What if an outline is already past the depth limit?** It's accepted, so that it can be repaired. The limit only stops a run from going deeper.

## Rules that must always hold
1. No command loses or duplicates a node. Only dissolve removes nodes, and only ones that I selected.
2. Indenting never changes the order in which I read the outline.
3. If I select a node along with its ancestor, it moves only once, with that ancestor.
4. A run that can't move stays put, and I'm told why. The other runs still move.
5. No command pushes a node past my depth limit.
6. What I get back is still an outline, and a node that can't take children never gets any.
7. The nodes that I didn't select, and that aren't under one that I did, keep their order and their depths. No command changes whether a node takes children.
8. If I save an outline as nodes with their parents, it reads back the same.
9. If a call is refused, what I'm told is true, and any node that it names is at fault.

## Other rules
- If several reasons apply to a run, it gets the first that README.md lists for the command.
- Moving up or down never takes a run out of its parent.
- A place may be marked by a selected node. The runs then gather at that gap, and a run that's already there counts as moved.
- A new group can take children. A run that's too deep to group uses no id, but still counts toward the ids that are needed.
- Spare ids for groups have to be unused and distinct too.
- An empty selection changes nothing.
