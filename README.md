# mailmove
mailmove moves mailboxes to a new mail system while people keep using them. It's meant for a job such as moving a university's staff mail over a weekend, with no more than a brief pause for anyone.

People who have access to each other's mail form a *group*, which moves together or not at all. Several groups are moved at once, and each goes through three stages.

1. A *pass* copies the group's mail to the new system. Later passes copy only the new messages, deletions, folder moves and read marks, and go on until what's left is estimated to fit in a freeze.
2. A *freeze* holds the group's mailboxes still, for at most 30 seconds by default, while the last changes are copied and the two sides are compared.
3. A *switch* puts the new system in charge of the whole group, if the two sides are identical. If they aren't, or time runs out, the freeze is lifted, the old system stays in charge, and the group gets another pass.

## Trying it
The demo runs a move between two pretend mail systems. Its help desk gets mail faster than it can be copied, so that group never catches up, and the exit code is 1.

    stet build
    python3 demo/campus.py tmp/main move --freeze-limit 1s --passes 3 --pause 200ms

Progress goes to standard error, and the report to standard output. The times and the number of changes differ from run to run.

    Switched: 2 groups, 4 mailboxes
      ann, bo, dean: switched after a freeze of 0.16s (1 pass, 1 freeze)
      cy: switched after a freeze of 0.05s (1 pass, 1 freeze)
    Never caught up: 1 group, 2 mailboxes
      ed, helpdesk: 353 changes behind, and a freeze would take about 4.02s (3 passes, 0 freezes)

## Running a move
Both systems have to offer the calls in [API.md](API.md). Set `OLD_MAIL_URL`, `OLD_MAIL_TOKEN`, `NEW_MAIL_URL` and `NEW_MAIL_TOKEN`, and run these commands in order. **Until a mailbox switches, anything in it that only the new system has is removed.**

    tmp/main groups                              # lists the groups, and changes nothing
    tmp/main preload                             # copies the mail early, and freezes nobody
    tmp/main move --stop-after 48h 2> move.log   # catches up and switches

Ctrl-C lifts any freezes and prints the report. The program saves nothing of its own, so after a stop or a crash, run it again and it carries on. Keep a long move's progress in a file, since the whole move waits if a reader such as a pager stops.

| Option | Default | What it sets |
|-|-|-|
| `--freeze-limit` | 30s | The longest that a freeze may last |
| `--passes`, `--freezes` | 10, 3 | How many of each a group gets |
| `--pause` | 10s | The wait between a group's passes |
| `--outage-limit` | 1h | How long to wait for a system that's down |
| `--stop-after` | never | When the whole move stops |
| `--parallel`, `--connections` | 8, 4 | How many groups are worked on at once, and how many calls each makes at once |
| `--timeout` | 60s | The time for one call, which has to be enough for the largest message |
| `--plan`, `--through` | none, `rest` | The plan of [waves](#moving-in-waves), and the last wave to move |
| `--departed` | none | The list of [people who have left](#people-who-have-left) |

| Exit code | Meaning |
|-|-|
| 0 | Every group has switched or, for `preload`, was copied. Those that a plan leaves for later don't count |
| 1 | Some didn't, and the report says why |
| 2 | An option, a setting or the plan is wrong, or the list of people who have left can't be read |
| 3 | The old system's *directory* of mailboxes and shared access couldn't be read, or the report couldn't be written. Or the move did all that it knew of, but couldn't look for new mailboxes afterwards, so run it again |
| 4 | The old system never said whether a switch went through. Once the freeze limit has passed, `groups` tells you |
| 128 + N | Signal N stopped it |

## Moving in waves
To move some people before others, give every command `--plan FILE`. A plan is UTF-8 text, like [demo/plan.txt](demo/plan.txt). It may begin by declaring its waves in order, and every other line puts one mailbox in a wave. Blank lines and lines that begin with `#` are ignored.

    # Spring
    waves pilot arts
    pilot cy
    arts ann
    arts bo
    arts dean
    hold helpdesk

After the declared waves come `rest`, which has anyone unnamed, and then `hold`, which never moves. Somebody is *due* if their wave is no later than `--through`, and a group is only copied or moved if all its members are due.

To try a pilot, open a shell in which the demo's systems keep running. Type `exit` to leave it.

    $ python3 demo/campus.py sh
    $ tmp/main --plan demo/plan.txt groups
    ann, bo, dean: on the old system, in wave arts
    cy: on the old system, in wave pilot
    ed, helpdesk: on the old system, on hold because of helpdesk
    $ tmp/main --plan demo/plan.txt --through pilot preload
    cy: copied
    $ tmp/main --plan demo/plan.txt --through pilot move
    cy: pass 1: switched after a freeze of 0.01s
    Switched: 1 group, 1 mailbox
      cy: switched after a freeze of 0.01s (1 pass, 1 freeze)
    Never caught up: 0 groups, 0 mailboxes
    Left for later: 2 groups, 5 mailboxes
      ann, bo, dean: in wave arts
      ed, helpdesk: on hold because of helpdesk

The next move is `--through arts`, and the last has no `--through`. By then Ed is due, but the help desk keeps him back, so their line goes under "Not tried" and the exit code is 1. If he's meant to stay, add `hold ed`.

## People who have left
A *share* gives one person access to another's mailbox. One that names somebody with no mailbox keeps its whole group back, since the name may be a misspelling. If they've left, list them in a UTF-8 file, with one exact name on each line, and give every command `--departed FILE`. These *leavers* are in no group or report, and their shares are passed over. Somebody on the list who still has a mailbox isn't a leaver, so they're named in a warning and move like anyone else.

In case a leaver has come back, a freeze that passes a share over reads the directory just before its switch. So `--freeze-limit` has to be over one and a half times what `groups` takes, or those groups stay, and their lines say why. If it's under three times, they're frozen one at a time.

## What's proved, and what's only tested
The numbers are those of the rules in [NOTES.md](NOTES.md), which also has the fine points of how a move behaves. Each proof is about one run, and holds whatever the systems answer.

1. **Your mail is identical when you switch.** It's proved that a switch is only asked for if every member's messages, folders and read marks were identical in listings made during the freeze, and that the freeze starts no write once that check has begun. The changes worked out from two listings are proved to be just those that are needed, and a pass whose copying reported a failure never goes on to a freeze. Carrying the changes out, and reading and sending names exactly, are only tested.
2. **You switch with your whole group.** It's proved that a switch is only asked for if every share that the old system gave for the freeze is within the group or names a leaver. Who's a leaver is proved to go by a reading of the directory that began after the freeze's check, even when freezes share a reading. Finding the groups is only tested.
3. **A freeze keeps to its limit.** It's proved that only `move` asks for a freeze, always with `--freeze-limit`, and that it asks to lift any freeze whose switch isn't confirmed. Giving up at the limit or at Ctrl-C, and asking again if a call to lift fails, are only tested.
4. **You're only frozen if the work is expected to fit.** It's proved that the estimate is at most two thirds of the limit. It covers two listings of both sides, all the changes left at a recorded speed, and any reading of the directory that the group is on record as needing. Measuring those times, knowing who needs a reading, and allowing for other freezes' readings are only tested.
5. **Mail that's in use is never changed.** This is only tested, by holding up a `preload` at each of its calls while a `move` switches the same mailboxes. It rests on a mailbox's import (see API.md) being opened before its old side is listed, and that order is proved.
6. **The report is true.** It's proved that nobody is put under two headings, or under "Switched" without the old system's word. Everyone whose switch was confirmed is put there, and everyone whose switch wasn't settled goes there or under "Unconfirmed". The exit code is proved to follow from the headings. The text and totals, that they cover the last directory, and what `groups` and `preload` print are only tested.
7. **Other people's trouble doesn't cost you your turn.** It's proved that a group only keeps its place for another pass if the last left fewer changes than it began with. Everything else about the queue is only tested.
8. **An outage costs you at most one pass and one freeze.** This is only tested, by starting an outage at each call of a move, and it has the exceptions under [Limits](#limits). It's proved that a pass that's put down to an outage has copied nothing and frozen nobody.
9. **Only those who are due are touched.** It's proved that a mailbox is only listed, copied or frozen in a group whose members are all due, that nobody on hold is due, and that everyone is due without a plan. Reading the plan, and working out who else is due, are only tested.
10. **A move only exits with 0 once everyone who's due has switched.** This is proved for everyone in the report, and the directory is proved to have been read after the last group's work ended.
11. **A leaver's share doesn't keep you back.** This is only tested, and doesn't hold if the directory can't be read within a freeze. It's proved that each reading keeps every mailbox and drops just the shares that name a leaver, and that such a share is never taken for a new link. Without `--departed`, it drops none, and no freeze reads the directory.
12. **You're never worked on in two groups at once.** This is only tested.

The HTTP calls and their JSON are only tested too, and so is the fact that groups do switch in the end. The tests use fake systems, with lost and late calls, kills, a directory that keeps changing, and up to three runs at once. **The program has never been run against a real mail system.**

Every mailbox's listing is checked at run time. It's refused if it isn't UTF-8, has half a surrogate pair, repeats a message's id, has a message in a folder that it doesn't list, or is over 1 GiB. Its group then stays, and the report says why.

The systems are trusted to keep to API.md. It's also taken on trust that no leaver gets a mailbox between a freeze's reading of the directory and its switch. If one does, their group is reported as partly switched.

## Limits
- A freeze's reported time includes any wait to hear how its switch ended.
- A freeze that lands late, or that a killed run left, uses up passes while it lasts. So does a rate limit (429 without `Retry-After`), or an outage of writes alone.
- One leaver who's linked to everyone has the directory read about once per person.
- A system that hangs is waited for beyond `--outage-limit`, and longer with more groups.
- A switch that's called unconfirmed isn't asked about again.
- A name that's used again during a run keeps its verdict in the report.
- An empty plan holds nobody back.
- `preload` doesn't wait out an outage or check the bytes that it copied. One mailbox that can't be listed stops its whole group's copying.
- Listings and messages are held in memory. A mailbox of 100,000 messages took about 90 MB, a message takes twice its size, and each group in the queue takes about 3 KB.
