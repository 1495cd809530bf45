# Reviews

## 2027-01-08, at 0d82c63
The built program was run against the systems in demo/campus.py, with delays and faults added. Options are the defaults unless they're given. Each time is from a single run.

**Tried, with nothing wrong:**
- The three commands on the ticket's campus, a list given through a pipe or as a folder, and the smallest and largest options.
- Odd names for mailboxes, folders and messages (empty, `..`, `a&b=c#d`, a NUL, a line end, 3,000 bytes), and empty messages.
- 25 messages of 30 MB, each refused with 413 before it's read.
- 100,000 mailboxes linked in a chain or partly in a star, with a plan of 75,000 lines.
- Ctrl-C, SIGTERM, a hang-up under `nohup`, and a full disk for either output.
- 25 random campuses, with two moves and a preload at once, mail and shares changing, calls failing, answers lost, one move interrupted or killed, and then a last move. No mail was lost, no group was parted, and nobody was wrongly reported as switched.

### Bugs, worst first
**1. A 90-second outage costs a group all ten of its passes.**
- *Input:* ann has been preloaded, and has 4 new messages. Every message is 2 KB, and one more arrives in each pass, just after its opening listing. From its first `PUT`, the new system hangs for 90 seconds, and then drops the calls that it held. After that it answers in milliseconds. Run `move`.
- *Right:* ann switches by her second pass. By rule 8, an outage shorter than `--outage-limit` costs at most the pass that it interrupts. Without the outage she switches in her first.
- *Seen:* `ann: 1 change behind, and a freeze would take about 27.74s (10 passes, 0 freezes)` under "Never caught up", and exit code 1. The estimates for that one message were 90 s, 72 s, 60 s and so on, though all the copying after the first pass took milliseconds. With a message every 10 seconds, listings of 8 seconds and a hang of 170, she needed 6 passes in place of 1.

**2. Leavers' shares keep idle people from switching, with twice the limit that README.md asks for.**
- *Input:* 40 idle, empty mailboxes have each given access to left2019, who's on the list. The old system takes 0.5 seconds over `GET /directory`, and works on one of those at a time, so `groups` takes 0.5 seconds. Run `--departed FILE move --freeze-limit 3s --pause 1s`.
- *Right:* All 40 switch, as they do if the shares are removed by hand. That's rule 12. The directory can be read well within a freeze, and README.md says that three times what `groups` takes is enough.
- *Seen:* 6 switched, after 108 freezes in all, and the exit code was 1. In another run 5 did. The others' lines read `the freeze reached its time limit (3 passes, 3 freezes)`.

**3. One leaver who had access to everyone makes a move's time grow with the square of the campus.**
- *Input:* Every mailbox is idle and empty, and has given access to oldadmin, who's on the list. The old system answers `/directory` from a cache, and finds a freeze's shares by an index. Run `--departed FILE move`.
- *Right:* It takes about as long as with those shares removed by hand, which is the job that the option replaces.
- *Seen:* Everyone switches, but the whole directory is fetched once for each of them, while they're frozen.

  | Mailboxes | Shares removed | Shares passed over | Directory fetched |
  |-|-|-|-|
  | 5,000 | 4 s | 8 s | 2 GiB |
  | 20,000 | 18 s | 65 s | 35 GiB |
  | 50,000 | 42 s | 290 s | 220 GiB |

### For the owner to decide
Each of these was seen, and could hurt a user. README.md or NOTES.md names the first six.
1. **A directory that's slower than the freeze limit.** At 35 seconds, an idle person with a leaver's share was frozen three times for the whole 30 seconds, and never switched. The ticket says that such a share never keeps anyone from switching.
2. **A listed name that has a mailbox** is moved, with a warning on standard error, and is in the report. The ticket says that leavers are in no line or total. This is the open question in NOTES.md.
3. **A leaver who gets a mailbox just before the switch** is parted from their group. The report says "partly switched already", and exits with 1.
4. **An outage of writes alone uses up passes.** With 503 for every `PUT` to the new system, and `--pause 100ms`, an idle group was "Never caught up" after 6 seconds.
5. **A run of unreadable messages keeps the rest from being copied.** With 403 for the first 25 of 200, ten passes copied none of the other 175.
6. **A new link waits for every busy group.** On the demo's campus, cy gave ann access in the first pass. Their four quiet mailboxes then waited behind the help desk's passes until `--stop-after`, and were "Never caught up". Rule 7 says that somebody else's falling behind never costs a turn.
7. **A repeated `--plan` or `--departed` drops the earlier file without a word.** With `--plan holds.txt --plan waves.txt move`, dean was switched, though holds.txt had `hold dean`.
8. **A killed run's freeze uses up the next run's passes,** if it outlasts their pauses. With 20 seconds of it left and `--pause 1s`, the group was "Never caught up" after 9 seconds. The default limit and pause are safe.
9. **`preload` says "copied", and exits with 0, if the old system sends bytes that don't match its listing.** It only shows in the move, where the group is frozen three times and stays.

## 2027-01-08, a second review, at dc76224
It was run in the same way, and looked where the first didn't. The code hasn't changed, so the first review's bugs are still open.

**Tried, with nothing wrong:**
- HTTPS with a trusted and an untrusted certificate, URLs with a path, and import ids with `/`, `+`, `?` or `#` in them.
- Answers that are chunked, have no length, are a 204 or have extra fields.
- Listings on either side that are cut off, reset or stalled partway. Each counted as an outage.
- SIGTERM while a freeze's write or switch hangs, and SIGTERM or `--stop-after` with 200,000 groups in the queue.
- A message of 1.2 GB. Two million messages in 50,000 folders, listed in opposite orders, with `--freeze-limit 2m`.
- A member who's deleted during a pass, and 5 MB messages that arrive after 2,000 small ones.
- A plan with a byte order mark or in UTF-16, either output closed from the start, and too few file descriptors.

### Bugs, worst first
**1. A mailbox is switched with folders renamed or merged, and nothing is said.**
- *Input:* The old system's JSON lists ann's folders `"M\udcfcller"` and `"M\udcf6ller"`, with a message in each. That's how an adapter in Python writes Müller and Möller, if their names on disk are in Latin-1. Run `move`.
- *Right:* She has both folders on the new system, or she stays and the report says why. SPEC.md and rule 1 require identical folders for a switch. She does stay if the Latin-1 bytes are sent unescaped.
- *Seen:* `ann: switched after a freeze of 0.06s (1 pass, 1 freeze)`, and exit code 0. The new system has one folder, `"M\ufffdller"`, with both messages in it. A name that's cut inside an emoji, `"Trips \ud83d"`, likewise became `"Trips \ufffd"`. No message is lost, but its filing is.

**2. Groups whose switch is unsettled shut out everyone else.**
- *Input:* a0 to a7 and u00 to u19 are idle and empty. The server that has a0 to a7 goes down just as their switches are asked for, so from then on the old system answers 503 for their listings and freezes. All other calls work. Run `move --stop-after 4m`.
- *Right:* The twenty switch, as they do if that server goes down just earlier in those freezes. That's rule 7, and README.md says that no place stands idle.
- *Seen:* Nobody switched. The eight were "Unconfirmed", and after four minutes the twenty were "Not tried". With `--parallel 1`, one such group was enough.

**3. A call to freeze that an outage delays costs its group more passes once the outage is over.**
- *Input:* ann is idle. Her first `PUT /freezes/ID` is held up for 70 seconds and then carried out, as API.md allows. For those 70 seconds, the old system answers 503 to every other call. Run `move --pause 1s`.
- *Right:* She switches in her second pass. By rule 8, the outage costs only the pass and the freeze that it interrupts.
- *Seen:* `ann: another run has frozen or switched it (10 passes, 1 freeze)` under "Never caught up", and exit code 1. There was no other run. She was in this run's own freeze, which was still on when it exited. With the default pause she switched in her fourth pass, and with `--passes 3` she didn't.

**4. The report gives a freeze of two minutes, under a limit of 30 seconds.**
- *Input:* ann is idle. Her switch goes through, but its answer is lost, and the old system then answers 503 for 120 seconds. Run `move`.
- *Right:* The line doesn't say that she was frozen for longer than the limit. By the old system's clock, the freeze lasted 0.009 seconds.
- *Seen:* `ann: switched after a freeze of 125.97s (1 pass, 1 freeze)`. That tells the operator that rule 3 was broken, when it wasn't.

### For the owner to decide
Each of these was seen, and could hurt a user. All but the last follow from what README.md or NOTES.md says.
1. **A rate limit uses up passes,** since 429 isn't an outage. There were 40 idle people with 50 messages each, and the new system took 20 calls a second. Only 8 switched, or 9 in another run, and the rest were "Never caught up" after 98 seconds. If each 429 had `Retry-After: 1`, all 40 switched in two minutes.
2. **An unconfirmed switch isn't asked about again, however long the move goes on.** With 503 from `/freezes` alone for 25 seconds, ann was "Unconfirmed", with exit code 4. The run went on for 50 seconds more, and its last directory had her unswitched, well after her freeze's limit. She's also "Unconfirmed" if the old system answers 500 for a few seconds as it comes back from a whole outage.
3. **A system that hangs is waited for far beyond `--outage-limit`,** and for longer the more groups there are. Under `--timeout 1s move --outage-limit 10s --pause 1s`, giving up took 21 seconds for 8 groups, and 182 for 160. At that rate, 2,000 groups would take some 33 hours with the defaults.
4. **`preload` doesn't wait out an outage.** 30 seconds of 503 left 448 of 2,000 mailboxes not copied. It says so, but only when it ends.
5. **An empty plan moves everyone.** With `--plan <(cat misspelt.txt) move`, the plan was empty, and dean was switched.
6. **If nothing reads standard error, `--stop-after` doesn't work either.** A move with `--stop-after 20s` was still there after a minute. SIGTERM then ended it with no report, though 1,363 people had switched.
7. **A name that's used again keeps its verdict.** ann switched, and a new mailbox called ann then appeared on the old system. The run reported ann as switched and exited with 0, though its last directory had her unswitched. Rule 10 rules that out, if she's somebody else.
8. **One mailbox that can't be listed keeps its whole group from being preloaded.** With 500 for bo's listing, none of ann's 20 messages was copied.
