# Darkroom timer server
A UDP controller that runs f-stop test strips on a darkroom's enlarger timers. It copes with lost and repeated packets, timers that reboot, and its own restarts.

    stet build
    tmp/main --listen 127.0.0.1:7300 --data data

For real timers, listen on the machine's address on the darkroom's network. There's no sign-in, so keep that network private. The folder `data` holds each enlarger's progress.

You can play a timer from bash. This starts three strips from 8 seconds, a third of a stop apart:

    exec 3<>/dev/udp/127.0.0.1/7300
    timer() { echo "$@" >&3; timeout 2 head -n 1 <&3; }
    timer left 7 0 start 8 1/3 3    # left 1 expose 0 3 8.0 7
    timer left 7 1 off              # left 2 wait 1 3 10.1
    timer left 7 2 press            # left 3 expose 1 3 10.1 7
    timer left 7 2 press            # left 3 expose 1 3 10.1 7

## The protocol
Each datagram is one line of at most 512 bytes. The printer's dials and keys are on the timer. A timer sends a *report*, and the controller replies with that enlarger's standing *order*. A datagram that isn't a report gets no reply.

### Reports: `NAME BOOT SEQUENCE EVENT #TAG`
- NAME is the enlarger's own, of up to 32 letters, digits, `-` and `_`.
- BOOT is a number under 2^64 that the timer picks each time it starts, and has never used before.
- SEQUENCE is the number of the newest order that it has heard in this boot, or 0 if there's none.
- TAG is a number under 2^64 that the reply repeats. If a report leaves out `#TAG`, as those above do, so does its reply.

| Event | It means |
|-|-|
| `poll` | There's nothing new. |
| `start BASE INCREMENT STRIPS` | Begin a sheet, and expose its first strip. BASE is in seconds, to a tenth. INCREMENT is in stops, as `1/3` or `0.25`. STRIPS is 1 to 100. |
| `off` | The exposure ran its full time, and the lamp is off. |
| `press` | The paper has been moved, so expose the next strip. |
| `redo` | Expose the interrupted strip again, for its whole time. |
| `cancel` | Give up this sheet. |

### Replies: `NAME SEQUENCE ORDER #TAG`
Each new order has the next sequence number. Strips count from 0.

| Order | It means |
|-|-|
| `idle`, `finished` | There's no sheet, or its last strip is complete. Start begins another. |
| `expose STRIP STRIPS SECONDS BOOT` | Light the lamp for that long. |
| `wait STRIP STRIPS SECONDS` | That strip is next, once the printer moves the paper and presses the button. |
| `interrupted STRIP STRIPS SECONDS` | The timer rebooted, and that strip may have had none, some or all of its light. The printer chooses Redo or Cancel. If it had all of it, cap the lens and press Redo. |

Two replies aren't orders, and quote the report's own SEQUENCE:
- `later` means that the controller's disk is failing. The timer goes on repeating its report.
- `refused REASON` means that the report did nothing. A timer that heeds it, by rules 2 and 5, goes back to `poll`. REASON is `bad-settings`, `wrong-key`, `unknown-sequence` or `too-many-enlargers`.

### What a timer must do
It needs to remember nothing through a reboot.
1. Report at once when something happens, and again every half second. Repeat an event until it heeds an order or a refusal, and take no other key meanwhile.
2. Heed a reply only if it has this timer's name. An order also needs a higher number than any order that it has heard in this boot, and a refusal has to quote its current SEQUENCE. Ignore any other, since it may be a late copy.
3. Light the lamp only for an `expose` that has its current BOOT. For any other BOOT, just quote that order's number in its polls, which tells the controller of the reboot.
4. Send `off` only after the full time. While the lamp is lit, take no key but Cancel, which puts it out and sends `cancel`.
5. Pick a TAG that it has never used before when it starts, and another for each key that it takes. Put the latest in every report, and ignore a reply that doesn't have it.

## What's proved
These hold for any report, from when its datagram has been read until the reply is put into words.
- A strip's time is exactly base × 2^(n × increment), to the nearest tenth, and is never shorter than the one before.
- A strip is completed exactly when the boot that was told to expose it reports the lamp off for that exposure, unless the printer has chosen Redo or Cancel since, or the disk fails. No other report moves a sheet's place.
- An order to expose, to wait or to choose after an interruption is for the first strip that isn't complete, and for that strip's time. Only the right key, in answer to the standing order, makes a new order to expose. For an interrupted strip, that key is Redo.
- Cancel, in answer to the standing order, always gives up a sheet that's under way, unless the disk fails. Nothing else gives one up. If another boot answers an order to expose in any other way, the strip is interrupted.
- Each new order has the next sequence number, and a report that has been acted on does nothing if it comes again.
- A key that answers an older order does nothing. One that answers the standing order gets a new order, a refusal or `later`. A refusal changes nothing, and quotes the report's own SEQUENCE. A key that's refused as `wrong-key` or `bad-settings` does nothing if it comes again. `poll` and `off` are only refused for a number that the controller hasn't reached.
- Every reply has its report's TAG.
- An enlarger changes, and its timer hears of that, only after the write-ahead log has said that the change is saved. No report changes another enlarger, and nothing changes or forgets one between reports.
- No order is given while the log says that it's in doubt about what a restart would find. The reply is `later` exactly when the log is in doubt, or fails to save.
- The controller only stops reading reports for a shutdown, or because its own socket has closed or failed. A timer that has gone away doesn't stop it.

The proofs take the word of the log, which is Stet's server/wal, and of the socket. They don't say that a reply is sent, or how soon.

## What's checked as it runs
- A record that's loaded has to be an enlarger whose place is within its sheet. Otherwise the server doesn't start.
- The server would end if an enlarger reached 2^56 orders, sooner than use a number twice.

## What's only tested
- That a restart loads what was saved, and so resumes at the right strip, and that compacting the log keeps every enlarger. Simulations kill the server, cut its power and break its disk.
- That the timers' rules are enough. With the first four, the paper gets each strip once and in order, unless the printer chooses Redo, and no sheet gets stuck. With the fifth too, a key that a timer has given up never takes effect, and a timer never shows an order that had been replaced before it started. The tests' timers keep just those rules, and reboot. Their printers cancel, press wrong keys and run a second sheet. The network loses, copies and reorders datagrams, brings back old ones, and gives each timer the others' replies. The club's own timers have to keep those rules too, since the controller can't stop the network from copying a reply.
- Reading and writing the datagrams, that each reply goes to the report's sender, the limits on sizes, and the exit codes.
