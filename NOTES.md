# Notes

## Open questions about the spec
There are none.

## Rules that must always hold
1. When I'm switched, the new system has exactly my messages, folders and read marks, and my folders have exactly the names that they had.
2. I switch together with everyone I'm linked to by shared access, or none of us does.
3. I'm never frozen for longer than the limit, and if time runs out the old system is still in charge.
4. I'm frozen only when all that the freeze is known to need is estimated to fit in the limit.
5. The move never changes the mail that I'm using: not on the old system, and not on the new one once I've switched.
6. The report lists everyone once, and is never wrong about whether the run switched me.
7. Somebody else's trouble never costs me my turn.
8. An outage shorter than `--outage-limit` costs my group at most the pass and the freeze that it interrupts.
9. Unless I'm due, the run never lists, copies, freezes or switches my mailbox, on either system, however sharing changes.
10. `move` exits with 0 only if everyone who's due has switched.
11. Without a plan, everyone is due, and no report says anything of waves.
12. A leaver's leftover share never keeps me from switching.
13. Without `--departed`, nobody is a leaver, so every share counts.
14. A run never works on me in two groups at once.

## Other rules
- The old system is given a freeze's time limit, and ends the freeze itself if the worker dies. It alone records which mailboxes have switched.
- Sharing rights aren't copied.
- Links run both ways and through any number of people: two assistants of one dean are in one group.
- Names are compared exactly. A share that spells one differently keeps both people where they are, unless that spelling is a leaver's.
- Messages are identical if their ids, sizes and SHA-256 digests match. Empty folders count too.
- An estimate fits if it's at most two thirds of the limit. It includes listing both sides twice, so a group with a great deal of mail needs a longer limit even if it's idle.
- A group isn't frozen for changes whose speed hasn't been measured yet. It gets another pass. If a pass takes half as long again as the average speed says it should, earlier passes no longer count in that average.
- The estimate goes by the average speed or by that of the latest pass that made changes, whichever gives the shorter time. If that pass's copies were slower for each call than its other changes, only they count in its speed.
- A change that the new system rejects doesn't stop the other copying, but its group isn't frozen, and the pass counts. Messages wait for a folder that was rejected, and a folder stays while a rejected message is in it.
- Outside a freeze, a change whose call fails is treated as rejected, up to README.md's limit of 20 in a row. Those are counted in the order that they end, and any change that's made or really rejected starts the count again. A write to an import that has ended ends the pass. In a freeze, any failure does.
- A group is given up for an outage at the first pass that *begins* once `--outage-limit` is up, and fails in the same way. If the move is stopped before that, it's "Never caught up" too. An answer that's too large or makes no sense isn't an outage. If listings work and only other calls are out, passes and freezes count as usual.
- A listing or a directory of over 1 GiB, which is some six million messages, is refused.
- Half a surrogate pair anywhere in a mailbox's listing has it refused. In the directory it's read as U+FFFD, so that it only keeps back the group with that name.
- A freeze that the old system refuses, as when a killed run's is still on, doesn't count against `--freezes`.
- A message that's gone by the time it's read is passed over. If the old system goes on listing it, it counts as a rejected change.
- A move reads the directory again when a freeze finds a new share, and when all the groups have ended. Any group that's new, or has other members now, joins the back of the queue with its own passes and freezes, and its members' earlier groups get no more turns. If one of those is having a turn, or waiting to settle a switch or for a freeze to run out, the directory is read again after that. A group that was set aside for a share that has gone again carries on with the tries that it has left.
- After a reading for a new share, the next waits for ten times as long as that took, or for `--pause` if that's shorter. If one fails, it's tried again every `--pause` while any group is still going, and doesn't affect the exit code.
- The report covers the last directory that was read, and everyone whom the run switched or may have. Those are listed with the people they were frozen with, however their sharing has changed since. The rest of their new group get a line of their own.
- A group that's found partly switched, or linked to a name that's neither a mailbox in the directory nor a leaver, stays put. `move` reports it under "Not tried", unless it had tried that group before, and `preload` gives it the line that `groups` does. It has no label. If nobody on its line is due, it's "Left for later", and `preload` says nothing.
- A group that an earlier run switched is reported as switched. One whose switch is unconfirmed gets no more passes. Before it's called that, the worker waits up to `--outage-limit` for the old system to answer a listing, and asks again how the freeze ended. The group holds no place during that wait. It does during the 20 seconds of trying to lift, so that a fault in the freezes' calls doesn't leave everyone unconfirmed at once.
- The worker tries to lift a freeze for up to 20 seconds, even after Ctrl-C, and then leaves it to end at its limit, and says so. That group's next pass waits for a whole `--freeze-limit`.
- A plan's lines end with LF, CR LF or CR alone. The white space around a line is any of Unicode's, such as a no-break space. A `#` only begins a comment at the start of a line, and waves' names are compared exactly.
- A plan with no lines is still a plan, with everyone in `rest`. A mailbox that has switched can be named in one.
- Any option but `--plan`, `--through` and `--departed` may be repeated, and its last value counts.
- A line that's about only some of a group is "Left for later" if none of those people is due, whoever else is in the group. If the plan keeps that group back, the line reads like `di: its group (cy, di) is in wave rest because of di`.
- A group that's due, but that a stopped move didn't get to, is "on the old system", with no label.
- `preload` says nothing of a group that has wholly switched, whoever in it is due.
- Somebody who's due, but is no longer in the directory or its shares, doesn't keep `move` from exiting with 0.
- A name that's only in a share, and isn't a leaver's, is in `rest`. So if dean is on hold and linked to one, a `move` through `rest` has their line under "Not tried", and exits with 1.
- A leaver is a name on the `--departed` list that has no mailbox, switched or not, in the directory. That's decided afresh at each reading. To keep a listed name's mailbox where it is, put it on hold in a plan. A plan can't name a leaver, since it can only name mailboxes.
- If a switch depends on passing a share over, the directory is read once more, in the freeze and just before the switch. Freezes read it one at a time, and those that are waiting when a reading begins all go by it. If the leaver has a mailbox by then, the freeze is lifted as it is for a new share. If the reading fails, it's lifted as for any failure. So where the directory can't be read within a freeze, rule 2 outranks rule 12.
- A group is known to need that reading if the directory, or one of its own freezes, has shown a leaver's share that's still there. Its estimate then allows for two readings, its own and one that's under way. If only one fits, it keeps its place until no other such group is frozen, and is listed and estimated again.
- A reading is expected to take as long as the latest did. One that fails or is cut short can only raise that time.
- A group that only the reading keeps from fitting gives up its place, even if it's gaining, and waits for the directory to be timed again. If it would fit by the new time, that pass isn't counted, but no pass is made a third time.
