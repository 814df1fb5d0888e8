# Reviews

## 2027-01-07, at 8994225
**No bug found.**

### What I tried
All of it went through callers that add the package, and none is committed.
- The seven cases of the ticket for group together.
- 200,000 random calls, against a model that I wrote from README.md, NOTES.md and the tickets. They had outlines of up to 60 nodes, every command, depth limits from 0 to 2^56, shuffled and repeated selections, shuffled lists for `from_nodes`, and replays of good and bad edits. Ids included the empty text, a NUL, `null`, and two spellings of é. Every outline, reason, refusal and edit agreed, and each command's edits replayed and were undone.
- Every command on a million nodes, in 11 mixes of shape, selection and id. Group together took 0.2 to 0.3 s with Int ids, and up to 0.6 s with ids of 36 characters, which is about the same as `move_to`. With its edits, it took up to 0.7 s and 1.6 s.
- A caller's release with ids of type Uuid, u64, Date, `List<Text>`, `Int?` and Text. It passed, in about 5 minutes for the six. Edits with each of them read back the same from JSON, even with `none` as an id.
- Undoing after other changes, and replaying a command's edits twice.

### For the owner to decide
None of these breaks a stated rule. They're in the notation of README.md.
1. **An undo can break the depth limit.** README.md says to undo with no limit. With a limit of 1, outdent `a(B)` to get `a b`, and then add n under b. The undo gives `a(b(n))`, with n at depth 2 and no warning. With the limit it's refused as `:too_deep(n)`, but a limit can also refuse to bring back an outline that was already too deep. Should callers be told to pass the limit unless their old outline was past it?
2. **A nearby change stops an undo.** Group together on `a B c D` gives `a x(b d) c`. If n is then added after a, the undo is refused as `out_of_date`, and if c is deleted, as `unknown_node`. Nothing is lost, and the ticket asks for this, but the user can't undo.
3. **A blocked first run still decides where group together goes.** This is the open question in NOTES.md. It has a second effect: with a limit of 1, `a(B) c D` changes nothing, and d is reported as `too_deep`, although it's at the top level and `a(b) c x(d)` would fit. The other reading would give that.
4. **Replay and undo are slow in very deep outlines,** as README.md says. For about 250,000 moves of nodes that have children, in a million nodes, they took 1 s at 1,000 levels deep and 10 s at 10,000, and twice that for an outdent that adopts. Getting those edits took 0.5 s.
5. **A very deep id ends the program,** as README.md says. Ids of a recursive type worked when nested a million deep, and ran out of stack at three million. No real id is like that.
