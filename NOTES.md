# Notes

## Open questions about the spec
There are none.

## Rules that must always hold
1. When I'm switched, the new system has exactly my messages, folders and read marks, and my folders have exactly the names that they had.
2. I switch together with everyone I'm linked to by shared access, or none of us does.
3. I'm never frozen for longer than the limit, and if time runs out the old system is still in charge.
4. I'm frozen only when all that the freeze is known to need is estimated to fit in the limit.
5. The move never changes the mail that I'm using: not on the old system, and not on the new one once I've switched.
6. The report lists everyone once, and is never wrong about whether the run switched me.
7. Somebody else's trouble never costs me my turn.
8. An outage shorter than `--outage-limit` costs my group at most the pass and the freeze that it interrupts.
9. Unless I'm due, the run never lists, copies, freezes or switches my mailbox, on either system, however sharing changes.
10. `move` exits with 0 only if everyone who's due has switched.
11. A leaver's leftover share never keeps me from switching.
12. A run never works on me in two groups at once.

## Other rules

### Groups
- Links run both ways and through any number of people: two assistants of one dean are in one group. Sharing rights aren't copied.
- Names are compared exactly. A share that spells one differently keeps both people where they are, unless that spelling is a leaver's. Half a surrogate pair in the directory is read as U+FFFD, so it only keeps back the group with that name.
- A group that's found partly switched, or linked to a name that's neither a mailbox nor a leaver, stays put and has no label. `move` reports it under "Not tried", unless it had tried that group before, and `preload` gives it the line that `groups` does.

### The queue
- Groups queue for `--parallel` places in wave order, but no wave waits for an earlier one to finish. A group's wave is the latest of its members'.
- A group keeps its place, through the pause, only while it's gaining: its pass ended behind, but with fewer changes than it began with. After any other pass it goes to the back of the queue, with its counts and its measured speed. One that's waiting to hear whether its switch went through holds no place.
- A group that's new, or has other members now, joins the back of the queue with its own passes and freezes, and its members' earlier groups get no more turns. One that was set aside for a share that has gone again carries on with the tries that it has left.

### Copying
- Messages are identical if their ids, sizes and SHA-256 digests match. Empty folders count too.
- A change that can't be made is named, and keeps its group from being frozen. The pass counts, and the other changes are still made. That covers one that's rejected, one whose call fails, and a message that the old system lists but can't find. A message that's no longer listed is passed over. Messages wait for a folder that was rejected, and a folder stays while a rejected message is in it.
- Twenty failed changes in a row end a pass, so that a system that's down isn't asked for every message. They're counted in the order that they end, and any change that's made or rejected starts the count again. A write to an import that has ended ends the pass. In a freeze, any failure does.

### The estimate
- An estimate fits if it's at most two thirds of the limit. It includes listing both sides twice, so a group with a great deal of mail needs a longer limit even if it's idle. A group isn't frozen for changes whose speed hasn't been measured yet.
- It goes by the group's average speed or by that of its latest pass that made changes, whichever gives the shorter time. A pass that takes half as long again as the average says it should starts the average afresh. If the latest pass's copies were slower for each call than its other changes, only they count in its speed.

### Freezes and outages
- A freeze that the old system refuses, as when a killed run's is still on, doesn't count against `--freezes`.
- The worker tries to lift a freeze for up to 20 seconds, even after Ctrl-C, and then leaves it to end at its limit, and says so. That group's next pass waits for a whole `--freeze-limit`. It keeps its place for those 20 seconds, so that a fault in the freezes' calls doesn't leave everyone unconfirmed at once.
- Before a switch is called unconfirmed, the worker waits up to `--outage-limit` for the old system to answer a listing, and asks again how the freeze ended. A group whose switch is unconfirmed gets no more passes.
- It's an *outage* when a call can't connect, is cut off or times out, or gets 502, 503 or 504, but not when an answer is too large or makes no sense. A pass whose opening listing fails by one isn't counted. If listings work and only other calls are out, passes and freezes count as usual.
- A group that has had only such passes is given up at the first that *begins* once `--outage-limit` is up. That time starts afresh whenever any group's opening listing succeeds. If the move is stopped sooner, the group is "Never caught up" too.

### Reading the directory
- A directory of over 1 GiB is refused. A run's first reading doesn't wait out an outage.
- A move reads it again when all the groups have ended, trying every `--pause` for up to `--outage-limit` if there's an outage. Unless a new share has it read sooner, a new mailbox or group is only found then.
- It's also read when a freeze finds a new share. The group that the share forms only waits for its own members' turns, which include settling a switch and waiting for a freeze to run out, and it's read again after those. After one of these readings, the next waits for ten times as long as that took, or for `--pause` if that's shorter. If one fails, it's tried again every `--pause` while any group is still going, and doesn't affect the exit code.
- Freezes that pass a share over read it one at a time, and those that are waiting when a reading begins all go by it. If the leaver has a mailbox by then, the freeze is lifted as it is for a new share, and if the reading fails, as for any failure. So where the directory can't be read within a freeze, rule 2 outranks rule 11.
- A group's estimate includes that reading if the directory, or one of its own freezes, has shown a leaver's share that's still there. It allows for two, its own and one that's under way, at the time that the latest took. One that fails or is cut short can only raise that time. If only one fits, the group keeps its place until no other such group is frozen, and is listed and estimated again. If none does, it gives up its place, even if it's gaining, and waits for the directory to be timed again. If it would fit by the new time, that pass isn't counted, but no pass is made a third time unless the group was set aside in between.

### The report
- It covers the last directory that was read, and everyone whom the run switched or may have. Those are listed with the people they were frozen with, however their sharing has changed since. The others in their new group get a line of their own.
- A group that an earlier run switched is reported as switched, and `preload` says nothing of it, whoever in it is due.
- A line is "Left for later" if nobody on it is due, whoever else is in their group, and `preload` says nothing of it. If the plan keeps that group back, a line about only some of it reads like `di: its group (cy, di) is in wave rest because of di`.
- A group that's only partly due makes `preload` exit with 1, as it does `move`.
- A group that's due, but that a stopped move didn't get to, is "on the old system", with no label.
- Somebody who's due, but is no longer in the directory or its shares, doesn't keep `move` from exiting with 0.

### Options, plans and leavers
- Giving `--plan`, `--through` or `--departed` more than once, even with the same value, ends the run with 2 before any file is read. Any other option may be repeated, and its last value counts.
- A mistake in the plan, `--through hold`, or a name in the plan that isn't a mailbox when the run begins, ends the run with 2 before any mailbox is touched.
- The plan and the list of leavers are each read once. Their lines end with LF, CR LF or CR alone, and any of Unicode's white space around a line is ignored. So are blank lines, and a `#` begins a comment only at the start of a line.
- In a plan, a mailbox's exact name runs to the line's end. Waves' names are compared exactly, and can't begin with `#`.
- A plan with no lines is still a plan, so reports label everyone as in `rest`. A plan can name a mailbox that has switched, but not a leaver.
- A name that's only in a share, and isn't a leaver's, is in `rest`. So if dean is on hold and linked to one, a `move` through `rest` has their line under "Not tried", and exits with 1.
- A leaver is a name on the `--departed` list that has no mailbox, switched or not, in the directory. That's decided afresh at each reading, and a leaver's share is passed over even if it first shows up during the move. The list may be empty, repeat a name, or have names that are in no share. To keep a listed name's mailbox where it is, put it on hold in a plan.
