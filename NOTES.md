# Notes
## Open questions
- **Does a poll that gets `later` count as heard, for rule 13?** It's taken not to. A new number is saved like any order, so while the disk is failing, the old one stands. A withdrawn key then still acts if it arrives after the disk recovers, and before the timer's next poll. Remembering the poll without saving it would close that gap only until a restart.

## Rules that must always hold
1. A test sheet's strip n, counting from 0, gets the base time × 2^(n × increment), to the nearest tenth of a second, and never less than the strip before it.
2. A strip counts as complete only after its timer has reported the lamp off.
3. After any restart, my sheet goes on at the first strip that isn't recorded complete, never earlier or later.
4. A repeated command with the same sequence number never exposes my paper twice.
5. The lamp never comes on unless I've pressed a key for that very exposure.
6. A key that my timer shows as refused never takes effect, provided that the timer tags its reports.
7. A print's plain step and dodges add up to exactly its time, T. A dodge lasts T − (T × 2^−STOPS, rounded), and a burn lasts (T × 2^STOPS, rounded) − T. Rounding is exact, to the nearest tenth of a second, with halves going up.
8. I only ever print from a strip that was complete, and no print, whether finished, cancelled or refused, changes the test that I print from.
9. After any restart, my print goes on at its first step that isn't complete, and no repeated command exposes a step twice.
10. Drop never lights the lamp.
11. One press of Drop takes out one step at most, however often its report arrives.
12. A step that I've dropped is still gone after any restart.
13. Once the controller has heard my timer's new boot poll with the standing order's number, in a sheet that's under way, no key from before I switched off ever takes effect, even after a restart.
14. Giving an order again never lights the lamp, and never changes my place, my steps or my latest test.

A print is a sheet whose strips are its steps, so rules 2 to 6 hold for it too.

## Other rules
- Each strip gets its whole time by itself. The times aren't additions to what earlier strips gave.
- A base time finer than a tenth of a second is refused, and not rounded.
- An increment is more than 0 and at most 20 stops. It has a denominator of at most 1,000, or at most three decimal places.
- A sheet is refused at Start if any of its strips would take over a day.
- A print's limit of a day is on T and on each step by itself, so T and a burn may come to more. T is judged once it's rounded, so half of 0.1 seconds is allowed.
- Start and Print are refused while a sheet is under way, so that a slip can't lose the printer's place. Cancel first.
- A strip that a timer's reboot interrupts waits for Redo or Cancel, since nobody can tell how much light it got. An ordinary button press won't expose it again.
- A sheet never expires, and nor does a key press. One that's made while the controller is down takes effect when it's back, unless it has been withdrawn by rule 13. Switching off isn't enough by itself, and README.md gives the limits.
- A key that a timer takes before it has heard any order does nothing, unless that enlarger has never had a sheet.
- If a lamp-off report arrives after the news of a reboot, and before Redo or Cancel, the strip counts as complete, however often the order has been renumbered.
- A standing `wait` or `interrupted` in data from before renumbering was made by no boot, so the first `poll` or `off` that quotes it renumbers it.
- The version before prints didn't keep a test once another sheet was started. If its data ends with a sheet that has no complete strip, the test before that is taken from the log's older records. If that version had already compacted those away, there's no test to print from.
- The controller keeps up to 10,000 enlargers, each from its first Start, and never forgets one. Names are case-sensitive.
- If the data folder is lost, cut short or restored from a backup, sequence numbers and sheets go back. A timer that has stayed on gets `unknown-sequence`, but one that has been switched off gets no warning. The cure is to switch every timer off and on, and cancel its sheet.
- The exit code is 0 after SIGTERM, or 101 if standard output was closed or full. It's 2 for a bad option or a data folder that there's no permission to create, 3 if another server has the data, and 4 if the data is damaged other than at its end, or is a later version's. A panic gives 101, running out of memory 102, and any other failure 1.

## Limits that the owner has accepted
These are settled, and they cover every rule above.
- A dodge can't be dropped. The plain step and dodges always add up to T.
- README.md's protocol, with its five timer rules, is the club's. The network can copy a command, so the rules above need the timers to keep their part.
- A report without a tag is served. Its timer can take a late reply for the answer to its latest key, which may then take effect though it seemed refused. It can take an earlier key's `expose` for the answer to Drop. After a reboot, it can also show an old order until the controller answers.
- A log that has lost its end, as by an unfinished copy, needn't be noticed. The server then starts at an earlier strip, perhaps with no warning, and a timer that has been switched off since would expose that strip again. A dropped burn may come back, and a key that was refused as `unknown-sequence` may act later.
- Two timers with one name spoil each other's sheets, and the controller doesn't notice.
- The network is trusted. Anyone there can cancel a sheet, take all 10,000 enlargers' places for good, or hold every timer up for seconds with 100 Starts a second, since the longest sheet takes some 30 ms to work out.
