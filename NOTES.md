# Notes
## Open questions
- **Does strip n count from 0 or from 1?** From 0 here, so the first strip gets the base time.
- **What if a timer reboots during a strip?** Nobody can tell how much light the paper got. The sequence stays at that strip, and exposes it again only if the printer presses Redo. An ordinary button press won't do it.
- **What do the club's timers speak?** The spec gives no protocol, so README.md defines one. The network can copy a command, so rule 4 needs the timers to keep their part of it.

## Rules that must always hold
1. Strip n gets the base time × 2^(n × increment), to the nearest tenth of a second, and never less than the strip before it.
2. A strip counts as complete only after its timer has reported the lamp off.
3. After any restart, my sheet goes on at the first strip that isn't recorded complete, never earlier or later.
4. A repeated command with the same sequence number never exposes my paper twice.
5. The lamp never comes on unless I've pressed a key for that very exposure.
