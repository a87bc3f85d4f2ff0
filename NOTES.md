# Notes
## Open questions
- **Does strip n count from 0 or from 1?** From 0 here, so the first strip gets the base time.
- **What if a timer reboots during a strip?** Nobody can tell how much light the paper got. The sequence stays at that strip, and exposes it again only if the printer presses Redo. An ordinary button press won't do it.
- **What do the club's timers speak?** The spec gives no protocol, so README.md defines one. The network can copy a command, so rule 4 needs the timers to keep their part of it.
- **Do the club's timers check a refusal's name and SEQUENCE?** README.md's timer rule 2 now asks for that. One that heeds any refusal can drop its `off`, and leave the sheet at `expose` with the lamp out.
- **Should a report without a tag be ignored?** It's served, so that timers that don't keep README.md's timer rule 5 still work. But such a timer can take a late reply for the answer to its latest key. That key may then take effect though it seemed refused: a Start whose dials have since been changed, or a press that lights the lamp after Cancel. After a reboot, it can also show an old order until the controller answers.
- **Should the server notice a log that has lost its end?** It can't tell one that was cut short, as by an unfinished copy, from one that a power cut ended. So it starts, perhaps with no warning, at an earlier strip, and a timer that has been switched off since would expose that strip again. server/wal's other writer notes the length at a clean stop, and would catch that much.
- **Should a key press expire?** It doesn't. If the controller is down, the lamp comes on whenever it's back, and the timer takes no Cancel meanwhile. The printer's only way out is to switch the timer off. A time limit would need the timers to change.
- **Can everyone on the network be trusted?** The spec has no sign-in, so they are. Anyone there can cancel a sheet, take all 10,000 enlargers' places for good, or hold every timer up for seconds with 100 Starts a second, since the longest sheet takes some 30 ms to work out.

## Rules that must always hold
1. Strip n gets the base time × 2^(n × increment), to the nearest tenth of a second, and never less than the strip before it.
2. A strip counts as complete only after its timer has reported the lamp off.
3. After any restart, my sheet goes on at the first strip that isn't recorded complete, never earlier or later.
4. A repeated command with the same sequence number never exposes my paper twice.
5. The lamp never comes on unless I've pressed a key for that very exposure.
6. A key that my timer shows as refused never takes effect, provided that the timer tags its reports.

## Other rules
- Each strip gets its whole time by itself. The times aren't additions to what earlier strips gave.
- A base time finer than a tenth of a second is refused, and not rounded.
- An increment is more than 0 and at most 20 stops. It has a denominator of at most 1,000, or at most three decimal places.
- A sheet is refused at Start if any of its strips would take over a day.
- Start is refused while a sheet is under way, so that a slip can't lose the printer's place. Cancel first.
- A sheet never expires, and nor does a key press. One that's made while the controller is down takes effect when it's back, unless the timer has been switched off.
- A key that a timer takes before it has heard any order does nothing, unless that enlarger has never had a sheet.
- If a lamp-off report arrives after the news of a reboot, and before Redo or Cancel, the strip counts as complete.
- The controller keeps up to 10,000 enlargers, each from its first Start, and never forgets one. Names are case-sensitive.
- If the data folder is lost, cut short or restored from a backup, sequence numbers and sheets go back. A timer that has stayed on gets `unknown-sequence`, but one that has been switched off gets no warning. The cure is to switch every timer off and on, and cancel its sheet.
- The exit code is 0 after SIGTERM, 2 for a bad option, 3 if another server has the data, 4 if the data is damaged other than at its end, and 1 for any other failure.
