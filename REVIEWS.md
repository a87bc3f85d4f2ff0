# Reviews
## 2027-01-07, at 64ef1ed
**No bug found.**

### What I tried, on the built server
- About 247,000 random reports from 8 enlargers, with every key, reboots, tags, late copies and 511 kills or stops. Each reply matched a separate model of README.md, with its own arithmetic. The data passed from the build before prints to the one before Drop, and then to this one, and was compacted on the way.
- README.md's examples, the edge of each limit on a Start, odd numbers and text, and empty and oversized datagrams.
- 10,000 enlargers with sheets of 100 strips, through a kill. A print with 12 burns of nearly a day each. 40 copies of one Drop at once, which took out one step.
- A small log cut at every byte of its records, and with each of those bytes changed. A compacted log cut short, each file missing, and a record whose place is outside its sheet.
- The data folder removed, moved and put back, replaced, and overwritten while in use. Each time the next change got `later`. A second server on the same port, and on the same data through a link.

I didn't try real power cuts, or any network but loopback.

### For the owner to decide
1. **A dodge can't be dropped**, though the ticket asks for any waiting step. From a strip of 8 s, after `print 0 burn 1 dodge 2`, its plain step and a Drop of the burn, `left 7 5 drop` gets `left 5 refused wrong-key`. The printer has to expose the step or cancel the print. This is NOTES.md's open question.
2. **A log that has lost its end can bring a dropped burn back.** In that print, with the Drop's record cut off, the server starts and says `left 4 wait 1 3 8.0 burn`. A cut between records logs nothing, and one just after the header forgets every enlarger. A key that's refused as `unknown-sequence` afterwards can also take effect, if a copy comes once the numbers have caught up: `left 7 5 press #9` was refused, and later got `expose`. NOTES.md accepts a lost end, but only speaks of a strip exposed again. Does that cover rules 6 and 12 too?
3. **Without tags, a Drop can seem to light the lamp.** At a waiting burn, `redo` is refused, and `press` is accepted but its reply is lost. A late copy of the refusal frees the timer, and the printer presses Drop. `left 7 4 drop` then gets the standing order, `left 5 expose 1 3 8.0 7 burn`, so the burn is exposed. NOTES.md accepts untagged reports, but from before there was a Drop. Does that cover rule 10 too?

Two more gaps are as NOTES.md gives them. A stranger can cancel a sheet, or take all 10,000 places. And if the build before prints had compacted its log after a Start that completed no strip, the test before that is gone, and Print gets `no-such-strip`.
