# mailmove
Moves mailboxes to a new mail system while people keep using them. Mailboxes that are linked by shared access form a group, and several groups are moved at once. For each, the worker:

1. Copies the mail, and in later passes only the new messages, deletions, folder moves and read marks.
2. Estimates how long the remaining changes would take, from the speed that it has measured.
3. Freezes the group once that fits the limit, copies the rest, and compares both sides.
4. Switches the whole group if they're identical. Otherwise, or if time runs out, it lifts the freeze and makes another pass.

## Trying it
The demo starts two pretend mail systems, with a help desk that gets mail faster than it can be copied.

    stet build
    python3 demo/campus.py tmp/main move --freeze-limit 1s --passes 3 --pause 200ms

Progress goes to standard error, and a report like this one to standard output:

    Switched: 2 groups, 4 mailboxes
      ann, bo, dean: switched after a freeze of 0.16s (1 pass, 1 freeze)
      cy: switched after a freeze of 0.05s (1 pass, 1 freeze)
    Never caught up: 1 group, 2 mailboxes
      ed, helpdesk: 353 changes behind, and a freeze would take about 4.02s (3 passes, 0 freezes)

## Running it
Both systems have to offer the calls in [API.md](API.md). Set `OLD_MAIL_URL`, `OLD_MAIL_TOKEN`, `NEW_MAIL_URL` and `NEW_MAIL_TOKEN`. **Until a mailbox switches, anything in it that only the new system has is removed.**

    tmp/main groups                  # lists who switches together, and changes nothing
    tmp/main preload                 # copies the mail ahead of the weekend, and freezes nobody
    tmp/main move --stop-after 48h   # catches up and switches

| Option | Default | What it sets |
|-|-|-|
| `--freeze-limit` | 30s | The longest that a freeze may last |
| `--passes`, `--freezes` | 10, 3 | How many of each a group gets |
| `--pause` | 10s | The wait between a group's passes |
| `--stop-after` | never | When the whole move stops |
| `--parallel`, `--connections` | 8, 4 | Groups at once, and calls at once for each |
| `--timeout` | 60s | The time for one call, which has to be enough for the largest message |

Ctrl-C during a move lifts its freezes and prints the report. The worker saves nothing of its own, so after a stop or a crash, run it again and it carries on. It holds listings and messages in memory: moving a mailbox of 100,000 messages took about 90 MB, and a message takes twice its size.

| Exit code | Meaning |
|-|-|
| 0 | Every group has switched, or for `preload`, each that it tried was copied |
| 1 | Some didn't |
| 2 | An option or a setting is wrong |
| 3 | The directory couldn't be read, or the report couldn't be written |
| 4 | The old system never said whether a switch went through. Once the freeze limit has passed, `groups` tells you |

## What's proved, and what isn't
**Proved,** whatever the systems answer:
- A switch is only asked for after every member's messages, folders and read marks were listed on both sides during the freeze, and were identical. That freeze starts no write after the check has begun.
- A switch is never asked for if the old system's answer to the freeze links a member to someone outside the group.
- A group is only frozen if its latest estimate is within the limit.
- Unless the switch is confirmed, the worker asks to lift the freeze, even if the call to freeze failed.
- A freeze counts as a switch just when the old system says so. Once a switch has been asked for, it takes the old system's word to count the group as having stayed, too.
- The list of changes covers every message that differs, and removes no message or folder that the old system listed.

**Only tested,** against fake systems, with lost and late calls, kills, and two workers at once: the HTTP calls and the reading of their answers, finding the groups, the estimate itself, giving up at the time limit, leaving switched mail alone, the report, and that groups do switch in the end. It has never been run against a real mail system.

**Taken on trust:** that the systems keep to API.md. In particular, the old one holds a frozen mailbox still, ends a freeze at its limit and switches a group in one step, and the new one refuses writes to an import that has ended.
