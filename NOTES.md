# Notes

## Open questions about the spec
- **Which mail systems?** The spec names none, and IMAP can neither freeze a mailbox nor switch one. So the worker calls a small HTTP API on each system, and a real one needs an adapter for it.
- **Who lifts a freeze if the worker dies?** Only the old system can. So it is given the time limit, and it alone records which mailboxes have switched.
- **May a mailbox have mail of its own on the new system before it switches?** Taken as no: both sides have to be identical, so whatever only the new side has is removed.
- **Are the sharing rights copied too?** Taken as no, since the spec lists only messages, folders and read marks.

## Rules that must always hold
1. When I'm switched, the new system has exactly my messages, folders and read marks.
2. I switch together with everyone I'm linked to by shared access, or none of us does.
3. I'm never frozen for longer than the limit, and if time runs out the old system is still in charge.
4. I'm frozen only when what's left to copy is estimated to fit in the limit.
5. The move never changes the mail that I'm using: not on the old system, and not on the new one once I've switched.
6. The report lists everyone once, and is never wrong about whether the run switched me.
