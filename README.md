# mailmove
Moves mailboxes to a new mail system while people keep using them. Mailboxes that are linked by shared access form a group, and several groups are moved at once. For each, the worker:

1. Copies the mail, and in later passes only the new messages, deletions, folder moves and read marks.
2. Estimates how long the remaining changes would take, from the speed that it has measured.
3. Freezes the group once that fits the limit, copies the rest, and compares both sides.
4. Switches the whole group if they're identical. Otherwise, or if time runs out, it lifts the freeze and makes another pass.

Groups queue for `--parallel` places. One keeps its place, through the pause, only while it's gaining: its pass ended behind, but with fewer changes than it began with. After any other pass it goes to the back of the queue, with its counts and its measured speed. So does one that only a slow directory keeps from being frozen (see "People who have left"). One that's waiting to hear whether its switch went through holds no place.

When a freeze finds a new share, the directory is read again, and the group that the share forms joins the queue. It only waits for any turn that one of its own members is having. Otherwise a new mailbox or group is only found once all the others have ended, so if `--stop-after` comes first, run it again.

## Trying it
The demo starts two pretend mail systems, with a help desk that gets mail faster than it can be copied.

    stet build
    python3 demo/campus.py tmp/main move --freeze-limit 1s --passes 3 --pause 200ms

Progress goes to standard error, and a report like this one to standard output:

    Switched: 2 groups, 4 mailboxes
      ann, bo, dean: switched after a freeze of 0.16s (1 pass, 1 freeze)
      cy: switched after a freeze of 0.05s (1 pass, 1 freeze)
    Never caught up: 1 group, 2 mailboxes
      ed, helpdesk: 353 changes behind, and a freeze would take about 4.02s (3 passes, 0 freezes)

## Running it
Both systems have to offer the calls in [API.md](API.md). Set `OLD_MAIL_URL`, `OLD_MAIL_TOKEN`, `NEW_MAIL_URL` and `NEW_MAIL_TOKEN`. **Until a mailbox switches, anything in it that only the new system has is removed.**

    tmp/main groups                  # lists who switches together, and changes nothing
    tmp/main preload                 # copies the mail ahead of the weekend, and freezes nobody
    tmp/main move --stop-after 48h   # catches up and switches

| Option | Default | What it sets |
|-|-|-|
| `--freeze-limit` | 30s | The longest that a freeze may last |
| `--passes`, `--freezes` | 10, 3 | How many of each a group gets |
| `--pause` | 10s | The wait between a group's passes |
| `--outage-limit` | 1h | How long to wait for a system that's down |
| `--stop-after` | never | When the whole move stops |
| `--parallel`, `--connections` | 8, 4 | Groups at once, and calls at once for each |
| `--plan`, `--through` | none, `rest` | The plan of waves, and the last wave that's due |
| `--departed` | none | The list of people who have left, whose shares are passed over |
| `--timeout` | 60s | The time for one call, which has to be enough for the largest message |

Giving `--plan`, `--through` or `--departed` more than once, even with the same value, ends the run with 2 before any file is read.

A change that can't be made, such as a message that can't be read, is named, and keeps its group from being frozen. The other changes are still made, but **20 failures in a row end the pass,** so that a system that's down isn't asked for every message. Changes that the new system rejects don't count toward the 20.

It's an *outage* when a call can't connect, is cut off or times out, or gets 502, 503 or 504. A pass whose opening listing fails by one isn't counted. A group that has had only such passes for `--outage-limit` is given up at the next, but that time starts afresh whenever any group's opening listing succeeds. Reading the directory again waits out an outage too, trying every `--pause` for up to that limit, but the first reading fails at once.

Ctrl-C during a move lifts its freezes and prints the report. The worker saves nothing of its own, so after a stop or a crash, run it again and it carries on. It holds listings and messages in memory: moving a mailbox of 100,000 messages took about 90 MB, a message takes twice its size, and each group in the queue about 3 KB.

Send standard error to a file for a long move. If whatever reads it stops, as a pager does, the whole worker waits, and any freeze that's on lasts until its limit.

| Exit code | Meaning |
|-|-|
| 0 | Every group has switched, or for `preload`, has switched or was copied. Those with nobody due don't count |
| 1 | Some didn't |
| 2 | An option, a setting or the plan is wrong, or the list of leavers can't be read |
| 3 | The directory couldn't be read, or the report couldn't be written. Or everyone in the report has switched or is left for later, but the move couldn't look for new mailboxes afterwards, so run it again |
| 4 | The old system never said whether a switch went through. Once the freeze limit has passed, `groups` tells you |
| 128 + N | Signal N stopped it |

## Moving in waves
Every command takes `--plan FILE` and `--through WAVE`. A plan is UTF-8 text, like [demo/plan.txt](demo/plan.txt):

    # Spring
    waves pilot arts
    pilot cy
    arts ann
    arts bo
    arts dean
    hold helpdesk

Blank lines and lines that begin with `#` are ignored. The first line left may declare the waves, in order. After those come `rest`, which has anyone unnamed, and then `hold`. A wave's name can't begin with `#`, though it can have one elsewhere. Every other line is a wave and then, to the line's end, one mailbox's exact name.

Somebody is *due* if their wave is no later than `--through`, which can't be `hold`. A group's wave is the latest of its members', so a link never brings anyone forward. `preload` and `move` only work on groups whose members are all due. Those queue in wave order, but no wave waits for an earlier one to finish.

A mistake in the plan, or a name in it that isn't a mailbox when the run begins, ends the run with 2 before any mailbox is touched.

### A pilot, from start to end
Open a shell in which the demo's systems keep running, and check who moves when:

    $ stet build
    $ python3 demo/campus.py sh
    $ tmp/main --plan demo/plan.txt groups
    ann, bo, dean: on the old system, in wave arts
    cy: on the old system, in wave pilot
    ed, helpdesk: on the old system, on hold because of helpdesk

Copy the pilot's mail ahead of time, and then switch it:

    $ tmp/main --plan demo/plan.txt --through pilot preload
    cy: copied
    $ tmp/main --plan demo/plan.txt --through pilot move
    cy: pass 1: switched after a freeze of 0.01s
    Switched: 1 group, 1 mailbox
      cy: switched after a freeze of 0.01s (1 pass, 1 freeze)
    Never caught up: 0 groups, 0 mailboxes
    Left for later: 2 groups, 5 mailboxes
      ann, bo, dean: in wave arts
      ed, helpdesk: on hold because of helpdesk

That exits with 0, since nobody who's "Left for later" is due. The next weekend's move is `--through arts`, and the last has no `--through`. By then Ed is due, but the help desk keeps him back, so their line goes under "Not tried" and the exit code is 1, as it is for `preload`. If he's meant to stay, add `hold ed`. Type `exit` to end the demo.

## People who have left
A share that names somebody with no mailbox keeps its whole group back, since the name may be a misspelling. If they've left, put them on a list, and give every command `--departed FILE`, with or without a plan:

    # Leavers
    left2019
    Old Desk

The list is UTF-8 text, read once, with one exact name on each line. Blank lines, comments and white space are treated as in a plan. It may be empty, repeat a name, or have names that are in no share.

A share whose owner or delegate is a leaver is passed over, even if it first shows up during the move. It neither joins groups nor stops a switch, and leavers are in no line or total.

**Somebody on the list who has a mailbox isn't a leaver.** They move like anyone else, with those they're linked to, and are named on standard error as the run begins. In case a leaver comes back during the move, a freeze that passes a share over reads the directory just before its switch. If that reading fails or runs out of time, the freeze is lifted and the group tries again. Freezes that are waiting at the same time share a reading. With the demo's systems and 100,000 mailboxes, eight such freezes at once took up to 0.7 seconds each.

A group that's known to have such a share has that reading in its estimate, at the time that the latest one took. So `--freeze-limit` has to be over one and a half times what `groups` takes. If it's under three times, these groups are frozen one at a time. If the reading is what keeps a group from fitting, the directory is timed again after each of its passes, and its line reads:

    cy: 0 changes behind, and a freeze would take about 3.51s, 3.50s of it to read the directory for a leaver's share (10 passes, 0 freezes)

## What's proved, and what isn't
The numbers are those of the rules in [NOTES.md](NOTES.md). Each proof is about one worker, and holds whatever the systems answer. In 9 and 10, "due" means due as the worker works it out from the plan and `--through`. That it gets this right is only tested, except for people on hold and runs without a plan.

1. **Identical mail**
   - *Proved:* A switch is only asked for after every member's messages, folders and read marks were listed on both sides during the freeze, and were identical. That freeze starts no write after the check has begun. Once a listing's JSON has been read, nothing in it is left out of the comparison.
   - *Proved:* The changes worked out from two listings cover every message to copy, refile or remove, and every folder to add or remove. None is needless, and none removes anything that the old system listed.
   - *Proved:* A pass doesn't go on to a freeze if its copying reported a change as rejected or failed.
   - *Only tested:* Carrying the changes out, in a safe order, going on past those that can't be made, and that names are read from the JSON and sent on exactly.
2. **Switching together**
   - *Proved:* A switch is only asked for if every share that the old system gave for the freeze is within the group, or names a leaver. Who's a leaver goes by a reading of the directory, the freeze's own or another's, that began after the freeze's check of the mail. The `--departed` list never removes a share between two of a directory's mailboxes.
   - *Only tested:* Finding the groups, and finding them again as shares and mailboxes come and go.
3. **The time limit**
   - *Proved:* Only `move` asks for a freeze, and always with `--freeze-limit`. Unless the switch is confirmed, the worker asks to lift the freeze, even if the call to freeze failed. If that gets no answer, the freeze counts as unconfirmed or not lifted, unless the old system had refused it.
   - *Only tested:* Giving up at the limit and at Ctrl-C, and asking again if a call to lift fails or hangs.
4. **The estimate**
   - *Proved:* A group is only frozen if its estimate is at most two thirds of the limit. That estimate is of all the changes that every member had left, by listings made after the pass's copying. It includes the time that's on record for a reading of the directory, if the group is on record as needing one.
   - *Proved:* An estimate allows for listing both sides twice, and for the changes at a recorded speed, which is the group's average or its latest pass's. The time for those is at least the longest one's, and at least their total divided by `--connections`.
   - *Only tested:* Timing the calls, listings and readings that it goes by, knowing who has a leaver's share, allowing for other freezes' readings, noticing that the systems have slowed or recovered, and that it isn't needlessly long.
5. **Mail that's in use**
   - *Proved:* In comparing a mailbox, its import is opened before the old side is listed.
   - *Only tested:* The rule itself, which rests on that order. A `preload` is held up at each of its calls in turn while a `move` switches the same mailboxes.
6. **The report**
   - *Proved:* A freeze counts as a switch just when the old system says so. Once a switch has been asked for, it takes the old system's word to count the group as having stayed, too.
   - *Proved:* However the directory changes, everyone whose switch was confirmed gets the verdict (the report's heading) "Switched", and everyone whose switch wasn't settled gets that or "Unconfirmed". Nobody gets "Switched" without the old system's word, from a freeze or a directory. Nobody has two verdicts, and everyone in the groups that the report is made from has one.
   - *Proved:* A move that prints its report and gets no signal exits with 0 or 3 just when every verdict is "Switched" or "Left for later", with 4 just when one is "Unconfirmed", and otherwise with 1. It's only 0 if the directory was read after the last group's work ended.
   - *Only tested:* Turning the verdicts into text and totals, that those groups cover the last directory, and what `groups` and `preload` print.
7. **Taking turns**
   - *Proved:* A group only keeps its place for another pass if the last ended behind, with fewer changes than it began with.
   - *Only tested:* The queue's order, the pauses, that a group that's gaining does keep its place, that no place stands idle or is kept while a switch is settled, and that a new share's group doesn't wait for unrelated ones.
8. **Outages**
   - *Proved:* A pass that's put down to an outage has copied nothing and frozen nobody.
   - *Only tested:* Telling an outage from other failures, `--outage-limit`, and the rule itself. Each system is made to answer 503, starting at each call of a move in turn. The new system's writes are also made to hang. That doesn't cover a call to freeze that lands late, which can cost a group more passes (see [REVIEWS.md](REVIEWS.md)).
9. **Only those who are due**
   - *Proved:* A mailbox is only listed, copied or frozen as part of a group whose members are all due. Nobody who's on hold in the plan, as it was read, is due. Without a plan, everyone is due.
   - *Only tested:* Reading the plan, refusing its mistakes, the queue's wave order and the labels.
10. **Exiting with 0**
    - *Proved:* `move` only exits with 0 if everyone who's due and has a verdict is "Switched". Nobody who's due is "Left for later".
    - *Only tested:* That the verdicts cover the last directory, as in 6, and that a line with nobody due does go under "Left for later".
11. **Leavers**
    - *Proved:* Each reading of the directory keeps every mailbox, and drops just the shares that name a leaver. A freeze only ends with "it became linked to another mailbox" if a share reaches outside the group and names no leaver.
    - *Proved:* Without `--departed`, the list is empty. An empty list drops no share, and has no freeze read the directory.
    - *Only tested:* Reading the list, that leavers are in no group or line, and the rule itself. A leaver's share does keep a group from switching if the directory can't be read within a freeze.
12. **One group at a time**
    - *Only tested:* The rule itself, as shares and mailboxes come and go.

**Also only tested:** the HTTP calls and their JSON, and that groups do switch in the end. The tests run against fake systems, with lost and late calls, kills, a directory that keeps changing, and up to three workers at once. It has never been run against a real mail system.

**Checked at run time:** a mailbox's listing, on either side, is refused if it isn't UTF-8, has half a surrogate pair (such as a lone `\udcfc`), repeats a message's id, has a message in a folder that it doesn't list, or is over 1 GiB. Its group then stays, and its line says whose listing it was and why.

**Taken on trust:** that the systems keep to API.md. In particular, the old one holds a frozen mailbox still, ends a freeze at its limit and switches a group in one step, and the new one refuses writes to an import that has ended. Also, that no leaver is given a mailbox in the moment between a freeze's reading of the directory and its switch. Their group would then be reported as partly switched.
