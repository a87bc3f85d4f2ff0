# Notes
## Rules that must always hold
A sheet is a test or a print, and a print's strips are its steps. These rules need the timers to keep their own five rules, which are in README.md. The owner has accepted the limits below and those in README.md, and they cover every rule.

1. A test sheet's strip n, counting from 0, gets the base time × 2^(n × increment), to the nearest tenth of a second, and never less than the strip before it.
2. A print's plain step and dodges add up to exactly its time, T. A dodge lasts T − (T × 2^−STOPS, rounded), and a burn lasts (T × 2^STOPS, rounded) − T. Rounding is exact, to the nearest tenth of a second, with halves going up.
3. A strip counts as complete only after its timer has reported the lamp off.
4. After any restart, my sheet goes on at the first strip that isn't recorded complete, never earlier or later, and a step that I've dropped is still gone.
5. A repeated command with the same sequence number never exposes my paper twice, and one press of Drop takes out one step at most, however often its report arrives.
6. The lamp never comes on unless I've pressed a key for that very exposure. Drop never lights it, and nor does renumbering an order.
7. A key that my timer shows as refused never takes effect, provided that the timer tags its reports.
8. Once the controller has heard my timer's new boot poll with the standing order's number, in a sheet that's under way, no key from before I switched off ever takes effect, even after a restart. Renumbering the order never changes my place, my steps or my latest test.
9. I only ever print from a strip that was complete, and no print, whether finished, cancelled or refused, changes the test that I print from.

## Other rules
- A base time finer than a tenth of a second is refused, and not rounded.
- An increment is more than 0 and at most 20 stops. It has a denominator of at most 1,000, or at most three decimal places.
- A sheet is refused at Start if any of its strips would take over a day.
- A sheet never expires.
- A key that a timer takes before it has heard any order does nothing, unless that enlarger has never had a sheet.
- The controller keeps up to 10,000 enlargers, each from its first Start, and never forgets one. Names are case-sensitive.
- The version before prints didn't keep a test once another sheet was started. If its data ends with a sheet that has no complete strip, the test before that is taken from the log's older records. If that version had already compacted those away, there's no test to print from.
- The exit code is 0 after SIGTERM, or 101 if standard output was closed or full. It's 2 for a bad option or a data folder that there's no permission to create, 3 if another server has the data, and 4 if the data is damaged other than at its end, or is a later version's. A panic gives 101, running out of memory 102, and any other failure 1.

## Limits that the owner has accepted
- A report without a tag is served. Its timer can take a late reply for the answer to its latest key, which may then take effect though it seemed refused. It can take an earlier key's `expose` for the answer to Drop. After a reboot, it can also show an old order until the controller answers.
- If the data folder is lost, restored from a backup, or cut short as by an unfinished copy, sequence numbers and sheets go back, and the server needn't notice. A timer that has stayed on gets `unknown-sequence`, but one that has been switched off gets no warning, and would expose a strip again. A dropped burn may come back, and a key that was refused as `unknown-sequence` may act later. The cure is to switch every timer off and on, and cancel its sheet.
- The network is trusted. Anyone there can cancel a sheet, take all 10,000 enlargers' places for good, or hold every timer up for seconds with 100 Starts a second, since the longest sheet takes some 30 ms to work out.
