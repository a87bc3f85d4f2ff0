# Reviews
## 2027-01-07, at 64ef1ed
**No bug found.**

### What I tried, on the built server
- About 247,000 random reports from 8 enlargers, with every key, reboots, tags, late copies and 511 kills or stops. Each reply matched a separate model of README.md, with its own arithmetic. The data passed from the build before prints to the one before Drop, and then to this one, and was compacted on the way.
- README.md's examples, the edge of each limit on a Start, odd numbers and text, and empty and oversized datagrams.
- 10,000 enlargers with sheets of 100 strips, through a kill. A print with 12 burns of nearly a day each. 40 copies of one Drop at once, which took out one step.
- A small log cut at every byte of its records, and with each of those bytes changed. A compacted log cut short, each file missing, and a record whose place is outside its sheet.
- The data folder removed, moved and put back, replaced, and overwritten while in use. Each time the next change got `later`. A second server on the same port, and on the same data through a link.

I didn't try real power cuts, or any network but loopback.

### For the owner to decide
1. **A dodge can't be dropped**, though the ticket asks for any waiting step. From a strip of 8 s, after `print 0 burn 1 dodge 2`, its plain step and a Drop of the burn, `left 7 5 drop` gets `left 5 refused wrong-key`. The printer has to expose the step or cancel the print. This is NOTES.md's open question.
2. **A log that has lost its end can bring a dropped burn back.** In that print, with the Drop's record cut off, the server starts and says `left 4 wait 1 3 8.0 burn`. A cut between records logs nothing, and one just after the header forgets every enlarger. A key that's refused as `unknown-sequence` afterwards can also take effect, if a copy comes once the numbers have caught up: `left 7 5 press #9` was refused, and later got `expose`. NOTES.md accepts a lost end, but only speaks of a strip exposed again. Does that cover rules 6 and 12 too?
3. **Without tags, a Drop can seem to light the lamp.** At a waiting burn, `redo` is refused, and `press` is accepted but its reply is lost. A late copy of the refusal frees the timer, and the printer presses Drop. `left 7 4 drop` then gets the standing order, `left 5 expose 1 3 8.0 7 burn`, so the burn is exposed. NOTES.md accepts untagged reports, but from before there was a Drop. Does that cover rule 10 too?

Two more gaps are as NOTES.md gives them. A stranger can cancel a sheet, or take all 10,000 places. And if the build before prints had compacted its log after a Start that completed no strip, the test before that is gone, and Print gets `no-such-strip`.

## 2027-01-07, at 9150e66
**One bug found.** It needs a datagram that the network holds up while a timer is switched off and on.

### Bug: a Drop or Cancel that has been withdrawn still takes effect
On fresh data:

    left 7 0 start 8 1 1 #1                left 1 expose 0 1 8.0 7 #1
    left 7 1 off #1                        left 2 finished #1
    left 7 2 print 0 burn 1 burn 2 #2      left 3 expose 0 3 8.0 7 plain #2
    left 7 3 off #2                        left 4 wait 1 3 8.0 burn #2

Kill the server. The printer presses Drop, thinks better of it, and switches the timer off and on to withdraw it. Start the server again. The new boot is answered, and only then does the first copy of that Drop arrive:

    left 8 0 poll #4                       left 4 wait 1 3 8.0 burn #4
    left 8 4 poll #4                       left 4 wait 1 3 8.0 burn #4
    left 7 4 drop #3                       left 5 wait 1 2 24.0 burn #3

**The right answer** to the last report leaves order 4 standing, with the burn of 8 seconds still in the print. NOTES.md says that a key pressed while the controller is down takes effect "unless the timer has been switched off". README.md says that switching off withdraws a key, unless "it had already got through", and this one hadn't. The timer kept all five rules, and both pages allow for late datagrams, such as an `off` that comes after the news of a reboot.

**What the program did:** it took the burn out for good, after the timer had shown that it was still there. With `left 7 4 cancel #3` as the last report, the reply is `left 5 idle #3`, and the rest of the print is lost. With `left 7 4 press #3`, the lamp stays off, but the burn becomes `interrupted`, where Drop is refused.

### What I tried, where the last review didn't look
- Every order of events for one tagged timer in a print, with the built server giving each reply, and any report able to arrive again at any time. The bounds were five keys, or three keys and a reboot, or two keys and two reboots: about 90,000 states. No light came unasked or twice, no refused key acted, and no key or `off` went unanswered. The bug above was all that showed.
- 866 runs with a system call made to fail, or the server killed at it. They covered each read, write and sync of the log at startup, through a test and a print, and in compacting, and errors on the socket. Nothing that a timer had heard was lost, and a running server always recovered from `later`.
- 952 disks as a power cut could leave them, rebuilt from the server's own writes with some unsynced sectors missing, also during compacting. Each opened at the right order.
- 540 logs with a whole sector or block wiped or overwritten. Each gave exit code 4 or lost nothing, except where the log's end was hit. Then the server logged that, and started at an earlier order, as NOTES.md allows.
- Copying, linking, touching and renaming the data while in use, a limit on file size, and odd paths for `--data`. Going back to the build before Drop works, and the one before prints refuses the data and leaves it unchanged.
- IPv6 on loopback, other signals, closed streams, a pause of 40 seconds, SIGTERM during floods, and 300,000 reports from strangers, which took no memory.

I didn't try real power cuts, or any network but loopback.

### For the owner to decide
1. **Should switching off be promised to withdraw a key at all?** A key may also arrive after the timer is off, and before its next boot has reported. With the server paused at order 4 above, I sent `left 7 4 cancel #3` and resumed it 3 seconds later. The new boot's first poll got `left 5 idle #4`. That key had arguably "got through", but the printer can't tell that from a controller that's down, and README.md doesn't warn that a sheet or a burn may then be gone.
2. **Two timers that are given the same name spoil each other's sheets, and nothing is logged.** After `left 7 0 start 8 1 3 #1`, the other timer's `left 9 1 poll #50` makes the strip `interrupted` while its lamp is lit. If the first timer heeds that order, its `left 7 2 off #1` only gets the same order back, so by timer rule 1 it takes no more keys. README.md does say that a name is the enlarger's own. Is that enough?

Some exit codes differ from NOTES.md's, and I didn't count them, since they're the library's way of starting and stopping. SIGTERM gives 101 if standard output was closed or full, and a `--data` folder that can't be opened gives 1 or 2, depending on why.

## Settled by the owner, 2027-01-07
No question from the two reviews above is still open. NOTES.md has the rules and limits.
- **A dodge** can't be dropped.
- **The accepted limits** on a log that has lost its end, and on timers without tags, cover every rule.
- **Switching off** withdraws a key once the new boot has polled the standing order of a sheet that's under way. Renumbering that order mends the bug above, and README.md says when a key still acts.
- **Two timers with one name** go unnoticed, and README.md warns of it.
- **The exit codes** stay as they are, and NOTES.md now gives the ones that it had left out.
