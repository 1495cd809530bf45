# Reviews

## 2027-01-08, at 0d82c63
The built program was run against the systems in demo/campus.py, with delays and faults added. Options are the defaults unless they're given. Each time is from a single run.

**Tried, with nothing wrong:**
- The three commands on the ticket's campus, a list given through a pipe or as a folder, and the smallest and largest options.
- Odd names for mailboxes, folders and messages (empty, `..`, `a&b=c#d`, a NUL, a line end, 3,000 bytes), and empty messages.
- 25 messages of 30 MB, each refused with 413 before it's read.
- 100,000 mailboxes linked in a chain or partly in a star, with a plan of 75,000 lines.
- Ctrl-C, SIGTERM, a hang-up under `nohup`, and a full disk for either output.
- 25 random campuses, with two moves and a preload at once, mail and shares changing, calls failing, answers lost, one move interrupted or killed, and then a last move. No mail was lost, no group was parted, and nobody was wrongly reported as switched.

### Bugs, worst first
**1. A 90-second outage costs a group all ten of its passes.**
- *Input:* ann has been preloaded, and has 4 new messages. Every message is 2 KB, and one more arrives in each pass, just after its opening listing. From its first `PUT`, the new system hangs for 90 seconds, and then drops the calls that it held. After that it answers in milliseconds. Run `move`.
- *Right:* ann switches by her second pass. By rule 8, an outage shorter than `--outage-limit` costs at most the pass that it interrupts. Without the outage she switches in her first.
- *Seen:* `ann: 1 change behind, and a freeze would take about 27.74s (10 passes, 0 freezes)` under "Never caught up", and exit code 1. The estimates for that one message were 90 s, 72 s, 60 s and so on, though all the copying after the first pass took milliseconds. With a message every 10 seconds, listings of 8 seconds and a hang of 170, she needed 6 passes in place of 1.

**2. Leavers' shares keep idle people from switching, with twice the limit that README.md asks for.**
- *Input:* 40 idle, empty mailboxes have each given access to left2019, who's on the list. The old system takes 0.5 seconds over `GET /directory`, and works on one of those at a time, so `groups` takes 0.5 seconds. Run `--departed FILE move --freeze-limit 3s --pause 1s`.
- *Right:* All 40 switch, as they do if the shares are removed by hand. That's rule 12. The directory can be read well within a freeze, and README.md says that three times what `groups` takes is enough.
- *Seen:* 6 switched, after 108 freezes in all, and the exit code was 1. In another run 5 did. The others' lines read `the freeze reached its time limit (3 passes, 3 freezes)`.

**3. One leaver who had access to everyone makes a move's time grow with the square of the campus.**
- *Input:* Every mailbox is idle and empty, and has given access to oldadmin, who's on the list. The old system answers `/directory` from a cache, and finds a freeze's shares by an index. Run `--departed FILE move`.
- *Right:* It takes about as long as with those shares removed by hand, which is the job that the option replaces.
- *Seen:* Everyone switches, but the whole directory is fetched once for each of them, while they're frozen.

  | Mailboxes | Shares removed | Shares passed over | Directory fetched |
  |-|-|-|-|
  | 5,000 | 4 s | 8 s | 2 GiB |
  | 20,000 | 18 s | 65 s | 35 GiB |
  | 50,000 | 42 s | 290 s | 220 GiB |

### For the owner to decide
Each of these was seen, and could hurt a user. README.md or NOTES.md names the first six.
1. **A directory that's slower than the freeze limit.** At 35 seconds, an idle person with a leaver's share was frozen three times for the whole 30 seconds, and never switched. The ticket says that such a share never keeps anyone from switching.
2. **A listed name that has a mailbox** is moved, with a warning on standard error, and is in the report. The ticket says that leavers are in no line or total. This is the open question in NOTES.md.
3. **A leaver who gets a mailbox just before the switch** is parted from their group. The report says "partly switched already", and exits with 1.
4. **An outage of writes alone uses up passes.** With 503 for every `PUT` to the new system, and `--pause 100ms`, an idle group was "Never caught up" after 6 seconds.
5. **A run of unreadable messages keeps the rest from being copied.** With 403 for the first 25 of 200, ten passes copied none of the other 175.
6. **A new link waits for every busy group.** On the demo's campus, cy gave ann access in the first pass. Their four quiet mailboxes then waited behind the help desk's passes until `--stop-after`, and were "Never caught up". Rule 7 says that somebody else's falling behind never costs a turn.
7. **A repeated `--plan` or `--departed` drops the earlier file without a word.** With `--plan holds.txt --plan waves.txt move`, dean was switched, though holds.txt had `hold dean`.
8. **A killed run's freeze uses up the next run's passes,** if it outlasts their pauses. With 20 seconds of it left and `--pause 1s`, the group was "Never caught up" after 9 seconds. The default limit and pause are safe.
9. **`preload` says "copied", and exits with 0, if the old system sends bytes that don't match its listing.** It only shows in the move, where the group is frozen three times and stays.
