# Reviews

## 2027-01-07, at 8994225
**No bug found.**

### What I tried
All of it went through callers that add the package, and none is committed.
- The seven cases of the ticket for group together.
- 200,000 random calls, against a model that I wrote from README.md, NOTES.md and the tickets. They had outlines of up to 60 nodes, every command, depth limits from 0 to 2^56, shuffled and repeated selections, shuffled lists for `from_nodes`, and replays of good and bad edits. Ids included the empty text, a NUL, `null`, and two spellings of é. Every outline, reason, refusal and edit agreed, and each command's edits replayed and were undone.
- Every command on a million nodes, in 11 mixes of shape, selection and id. Group together took 0.2 to 0.3 s with Int ids, and up to 0.6 s with ids of 36 characters, which is about the same as `move_to`. With its edits, it took up to 0.7 s and 1.6 s.
- A caller's release with ids of type Uuid, u64, Date, `List<Text>`, `Int?` and Text. It passed, in about 5 minutes for the six. Edits with each of them read back the same from JSON, even with `none` as an id.
- Undoing after other changes, and replaying a command's edits twice.

### For the owner to decide
None of these breaks a stated rule. They're in the notation of README.md.
1. **An undo can break the depth limit.** README.md says to undo with no limit. With a limit of 1, outdent `a(B)` to get `a b`, and then add n under b. The undo gives `a(b(n))`, with n at depth 2 and no warning. With the limit it's refused as `:too_deep(n)`, but a limit can also refuse to bring back an outline that was already too deep. Should callers be told to pass the limit unless their old outline was past it?
2. **A nearby change stops an undo.** Group together on `a B c D` gives `a x(b d) c`. If n is then added after a, the undo is refused as `out_of_date`, and if c is deleted, as `unknown_node`. Nothing is lost, and the ticket asks for this, but the user can't undo.
3. **A blocked first run still decides where group together goes.** This is the open question in NOTES.md. It has a second effect: with a limit of 1, `a(B) c D` changes nothing, and d is reported as `too_deep`, although it's at the top level and `a(b) c x(d)` would fit. The other reading would give that.
4. **Replay and undo are slow in very deep outlines,** as README.md says. For about 250,000 moves of nodes that have children, in a million nodes, they took 1 s at 1,000 levels deep and 10 s at 10,000, and twice that for an outdent that adopts. Getting those edits took 0.5 s.
5. **A very deep id ends the program,** as README.md says. Ids of a recursive type worked when nested a million deep, and ran out of stack at three million. No real id is like that.

## 2027-01-07, at eb7f935
**No bug found.** This review looked where the one above didn't: at long histories, two users, other targets, and what a caller saves and releases.

### What I tried
All of it went through callers that add the package, and none is committed.
- README.md's two samples, and the demo. The samples print what it says.
- 500 sessions of 400 commands and undos each, under depth limits, saved as nodes and read back after each command. Every undo and redo was exact, and each session's whole log replayed and was undone as one list. A command had no edits exactly when it changed nothing.
- 200,000 pairs of commands on one outline, with each one's edits replayed on the other's result (point 1). Undoing a command twice was always refused.
- 50,000 random calls, built as JavaScript, as Wasm and for Python, with ids such as `__proto__`, `-0` and an emoji. All three agreed, and so did a JavaScript release. A web page with indent, group together and undo passed its test in the simulated browser, and its release.
- Callers' releases with the kinds of id that slow/other-ids.sh leaves out: safe strings (Html and LogLine) and a foreign type. Moment, Decimal, Literal and Size passed too, as did a caller that says `must not panic`, and `stet prove deps`.
- Rows, nodes, commands, blocked runs and edits in a caller's saved type, as JSON and as bytes. They read back the same.
- A million nodes with ids that might hash badly: multiples of 2^32 and 2^41, equal pairs, the high half of an i128, and 200-character paths that differ only in the middle. The numbers were about as fast as plain Ints, and the paths took up to 4 s with edits. `from_nodes` took under 2 s on shuffled lists.

### For the owner to decide
None of these breaks a stated rule. They're in the notation of README.md.
1. **Two users who exchange edits can end up with different outlines, and neither is told.** On `a b c d`, one moves b to the top and the other moves d there. Each replays the other's edits, and both succeed, giving `d b a c` and `b d a c`. Of 18,817 random pairs in which both had edits and both replays succeeded, 2,233 differed, though never in which nodes they had. README.md doesn't promise that they agree, but the ticket on edits names syncing as a use. Should it say that every copy has to replay edits in the same order?
2. **Undoing an indent can change the reading order.** Indent `a B`, and add n after b, to get `a(b n)`. The undo gives `a(n) b`, so n is now above the line that it was written under. That follows the ticket on edits.
3. **README.md's times are for native code, and it doesn't say so.** In a JavaScript release, with short Text ids and half selected, an indent took 2 s on a million nodes, and 7 s with its edits. Getting the edits for a single selected node took 35 ms in 10,000 nodes, 0.3 s in 100,000 and 5 s in a million, over ten times as long as `apply`. A large page would pause at each key press.
4. **Group together can make a group whose only member is past the limit.** With a limit of 1, `a(B) c(d(E))` gives `a(x(e) b) c(d)`. b is blocked as `too_deep`, while e goes in at depth 2, since it was that deep already. It needs an outline that's already past the limit, and bears on the open question in NOTES.md.
