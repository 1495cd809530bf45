# Notes

## Open questions about the spec
There are none.

## Rules that must always hold
1. When I'm switched, the new system has exactly my messages, folders and read marks, and my folders have exactly the names that they had.
2. I switch together with everyone I'm linked to by shared access, or none of us does.
3. I'm never frozen for longer than the limit, and if time runs out the old system is still in charge.
4. I'm frozen only when all that the freeze is known to need is estimated to fit in the limit.
5. The move never changes the mail that I'm using: not on the old system, and not on the new one once I've switched.
6. The report lists everyone once, and is never wrong about whether the run switched me.
7. Somebody else's trouble never costs me my turn.
8. An outage shorter than `--outage-limit` costs my group at most the pass and the freeze that it interrupts.
9. Unless I'm due, the run never lists, copies, freezes or switches my mailbox, on either system, however sharing changes.
10. `move` exits with 0 only if everyone who's due has switched.
11. A leaver's leftover share never keeps me from switching.
12. A run never works on me in two groups at once.

## Other rules

### Groups
- Links run both ways and through any number of people: two assistants of one dean are in one group. Sharing rights aren't copied.
- Names are compared exactly. A share that spells one differently keeps both people where they are, unless that spelling is a leaver's. Half a surrogate pair in the directory is read as U+FFFD, so it only keeps back the group with that name.
- A group that's found partly switched, or linked to a name that's neither a mailbox nor a leaver, stays put and has no label. `move` reports it under "Not tried", unless it had tried that group before, and `preload` gives it the line that `groups` does.
- A group that's new, or has other members now, joins the back of the queue with its own passes and freezes, and its members' earlier groups get no more turns. One that was set aside for a share that has gone again carries on with the tries that it has left.

### Copying
- Messages are identical if their ids, sizes and SHA-256 digests match. Empty folders count too.
- A change that's rejected keeps its group from being frozen, and the pass counts. So does one whose call fails, and a message that the old system lists but can't find. One that's no longer listed is passed over. Messages wait for a folder that was rejected, and a folder stays while a rejected message is in it.
- The 20 failures that end a pass are counted in the order that they end, and any change that's made or really rejected starts the count again. A write to an import that has ended ends the pass. In a freeze, any failure does.

### The estimate
- An estimate fits if it's at most two thirds of the limit. It includes listing both sides twice, so a group with a great deal of mail needs a longer limit even if it's idle. A group isn't frozen for changes whose speed hasn't been measured yet.
- It goes by the group's average speed or by that of its latest pass that made changes, whichever gives the shorter time. A pass that takes half as long again as the average says it should starts the average afresh. If the latest pass's copies were slower for each call than its other changes, only they count in its speed.

### Freezes and outages
- A freeze that the old system refuses, as when a killed run's is still on, doesn't count against `--freezes`.
- The worker tries to lift a freeze for up to 20 seconds, even after Ctrl-C, and then leaves it to end at its limit, and says so. That group's next pass waits for a whole `--freeze-limit`. It keeps its place for those 20 seconds, so that a fault in the freezes' calls doesn't leave everyone unconfirmed at once.
- Before a switch is called unconfirmed, the worker waits up to `--outage-limit` for the old system to answer a listing, and asks again how the freeze ended. A group whose switch is unconfirmed gets no more passes.
- A group is given up for an outage at the first pass that *begins* once `--outage-limit` is up, and fails in the same way. If the move is stopped before that, it's "Never caught up" too. An answer that's too large or makes no sense isn't an outage. If listings work and only other calls are out, passes and freezes count as usual.

### Reading the directory
- A directory of over 1 GiB is refused.
- A move reads it again when a freeze finds a new share, and when all the groups have ended. If a new group's member is having a turn, which includes waiting to settle a switch or for a freeze to run out, it's read again after that. After a reading for a new share, the next waits for ten times as long as that took, or for `--pause` if that's shorter. If one fails, it's tried again every `--pause` while any group is still going, and doesn't affect the exit code.
- A freeze that passes a share over reads it just before the switch. Freezes read it one at a time, and those that are waiting when a reading begins all go by it. If the leaver has a mailbox by then, the freeze is lifted as it is for a new share, and if the reading fails, as for any failure. So where the directory can't be read within a freeze, rule 2 outranks rule 11.
- A group's estimate includes that reading if the directory, or one of its own freezes, has shown a leaver's share that's still there. It allows for two, its own and one that's under way, at the time that the latest took. One that fails or is cut short can only raise that time. If only one fits, the group keeps its place until no other such group is frozen, and is listed and estimated again. If none does, it gives up its place, even if it's gaining, and waits for the directory to be timed again. If it would fit by the new time, that pass isn't counted, but no pass is made a third time unless the group was set aside in between.

### The report
- It covers the last directory that was read, and everyone whom the run switched or may have. Those are listed with the people they were frozen with, however their sharing has changed since. The others in their new group get a line of their own.
- A group that an earlier run switched is reported as switched, and `preload` says nothing of it, whoever in it is due.
- A line is "Left for later" if nobody on it is due, whoever else is in their group, and `preload` says nothing of it. If the plan keeps that group back, a line about only some of it reads like `di: its group (cy, di) is in wave rest because of di`.
- A group that's due, but that a stopped move didn't get to, is "on the old system", with no label.
- Somebody who's due, but is no longer in the directory or its shares, doesn't keep `move` from exiting with 0.

### Options, plans and leavers
- Any option but `--plan`, `--through` and `--departed` may be repeated, and its last value counts.
- A plan's lines end with LF, CR LF or CR alone. The white space around a line is any of Unicode's, such as a no-break space. A `#` only begins a comment at the start of a line, and waves' names are compared exactly.
- A plan with no lines is still a plan, with everyone in `rest`. A plan can name a mailbox that has switched, but not a leaver.
- A name that's only in a share, and isn't a leaver's, is in `rest`. So if dean is on hold and linked to one, a `move` through `rest` has their line under "Not tried", and exits with 1.
- A leaver is a name on the `--departed` list that has no mailbox, switched or not, in the directory. That's decided afresh at each reading. To keep a listed name's mailbox where it is, put it on hold in a plan.
