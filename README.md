# Darkroom timer server
This server runs the enlarger timers in a community darkroom, over UDP. It helps a printer, the person at the enlarger, to find the right exposure for a photograph and then to print it.

A *test strip* is how they find that exposure. They expose a sheet of paper one strip at a time, each for longer than the last, and then develop it and choose the strip that looks best. The times go up in *stops*, and each stop doubles the time. The *print* is then made with the chosen strip's time. It may have *dodges*, which shade a part of the picture to lighten it, and *burns*, which give a part extra light to darken it.

A strip that's skipped or exposed twice wastes the sheet. So the server, which this page also calls the *controller*, works out each time and keeps the printer's place. It copes with lost and repeated packets, timers that reboot, and its own restarts. Its times and its rules for going through a sheet are proved. Resuming after a restart, reading and writing datagrams, and the timers' own part are only tested. The last three sections give the details.

## From a test to a print
Build the server and start it:

    stet build
    tmp/main --listen 127.0.0.1:7300 --data data

For real timers, listen on the machine's address on the darkroom's network. There's no sign-in, so keep that network private. The folder `data` holds each enlarger's progress and latest test. Data from earlier versions still opens, but they can't read what this one saves, so copy the folder first if you may go back. NOTES.md has the limits on settings, the exit codes, and what to do if the data is lost.

You can play a timer from bash, in a second terminal. This page's examples run in order, on a new `data` folder, and the comment on each line is the reply that it gets.

    exec 3<>/dev/udp/127.0.0.1/7300
    timer() { echo "$@" >&3; timeout 2 head -n 1 <&3; }

Each line gives the enlarger's name, a number that the timer picked when it was switched on, the number of the latest order that it has heard, and what has happened. Start a test of three strips, from 8 seconds and a third of a stop apart:

    timer left 7 0 start 8 1/3 3    # left 1 expose 0 3 8.0 7

Order 1 tells the timer to expose strip 0 of 3 for 8.0 seconds. The timer reports `off` when the lamp has gone out, and `press` when the printer has moved the paper and pressed the button. A report that's repeated only gets the same order again.

    timer left 7 1 off      # left 2 wait 1 3 10.1
    timer left 7 2 press    # left 3 expose 1 3 10.1 7
    timer left 7 2 press    # left 3 expose 1 3 10.1 7
    timer left 7 3 off      # left 4 wait 2 3 12.7
    timer left 7 4 press    # left 5 expose 2 3 12.7 7
    timer left 7 5 off      # left 6 finished

Say that strip 2 looks best, but a little light. Print from it with a sixth of a stop more, burn one part by half a stop, and dodge another by a third. The print has three steps, and the first is a plain exposure of the whole picture:

    timer left 7 6 print 2 plus 1/6 burn 1/2 dodge 1/3    # left 7 expose 0 3 11.3 7 plain
    timer left 7 7 off                                    # left 8 wait 1 3 5.9 burn
    timer left 7 8 press                                  # left 9 expose 1 3 5.9 7 burn
    timer left 7 9 off                                    # left 10 wait 2 3 3.0 dodge
    timer left 7 10 press                                 # left 11 expose 2 3 3.0 7 dodge
    timer left 7 11 off                                   # left 12 finished

The print is now ready to develop, and the test is kept for the next one.

## The protocol
This section is for someone who is building a timer. The printer's dials and keys are on the timer. Each datagram is one line of at most 512 bytes. A timer sends a *report*, and the controller replies with that enlarger's *standing order*, which is the latest one that it has made. A datagram that isn't a report gets no reply.

### Reports: `NAME BOOT SEQUENCE EVENT #TAG`
- NAME is the enlarger's own, of up to 32 letters, digits, `-` and `_`. **Never give two timers one name.** The controller takes them for one timer that keeps rebooting, so they spoil each other's sheets, and nothing is logged.
- BOOT is a number under 2^64 that the timer picks each time it starts, and has never used before.
- SEQUENCE is the number of the newest order that it has heard in this boot, or 0 if there's none.
- TAG is a number under 2^64 that the reply repeats. If a report leaves out `#TAG`, as those above do, so does its reply.

| Event | It means |
|-|-|
| `poll` | There's nothing new. |
| `start BASE INCREMENT STRIPS` | Begin a test sheet, and expose its first strip. BASE is in seconds, to a tenth. INCREMENT is in stops, as `1/3` or `0.25`. STRIPS is 1 to 100. |
| `print STRIP …` | Begin a print from that strip of the latest test, and expose its first step. See Prints, below. |
| `off` | The exposure ran its full time, and the lamp is off. |
| `press` | The paper has been moved, so expose the next strip. |
| `redo` | Expose the interrupted strip again, for its whole time. |
| `drop` | Take the waiting burn out of this print. See Dropping a step, below. |
| `cancel` | Give up this sheet. |

Start and Print are refused as `wrong-key` while a sheet is under way, so that a slip can't lose the printer's place. Cancel the sheet first. The exception is one from another boot that answers an order to expose, which tells of the reboot and interrupts the strip.

Keys don't expire. One that's pressed while the controller is down takes effect when it's back, and the timer takes no other key meanwhile. Switching the timer off and on may withdraw it. See Withdrawing a key, below.

### Replies: `NAME SEQUENCE ORDER #TAG`
Each new order has the next sequence number. Strips count from 0.

| Order | It means |
|-|-|
| `idle`, `finished` | There's no sheet, or it has no strip left to expose. Start or Print begins another. |
| `expose STRIP STRIPS SECONDS BOOT` | Light the lamp for that long. It's the strip's whole time, and not an addition to what earlier strips gave. |
| `wait STRIP STRIPS SECONDS` | That strip is next, once the printer moves the paper and presses the button. |
| `interrupted STRIP STRIPS SECONDS` | The timer rebooted, and that strip may have had none, some or all of its light. It waits for Redo or Cancel, and the ordinary button won't expose it again. If it had all of it, cap the lens and press Redo. |

Two replies aren't orders, and quote the report's own SEQUENCE:
- `later` means that the controller's disk is failing. The timer goes on repeating its report.
- `refused REASON` means that the report did nothing. A timer that heeds it, by rules 2 and 5, goes back to `poll`. REASON is `bad-settings`, `no-such-strip`, `wrong-key`, `unknown-sequence` or `too-many-enlargers`.

### Prints: `print STRIP [plus STOPS | minus STOPS] [dodge STOPS | burn STOPS]...`
STRIP is a complete strip of this enlarger's latest test sheet, whether that was finished or cancelled. A new test only becomes the latest when its first strip is complete, and no print changes it. STOPS is written as an INCREMENT is. There may be up to 12 dodges and burns in all, in any order.

| What | How long it lasts |
|-|-|
| The print's time, T | The strip's time. With `plus` or `minus`, that × 2^STOPS or 2^−STOPS, rounded. |
| A dodge | T − (T × 2^−STOPS, rounded) |
| A burn | (T × 2^STOPS, rounded) − T |
| The plain step | T less all of the dodges |

Rounding is to the nearest tenth of a second, with halves going up.

A print is a sheet whose strips are its steps, so what this page says of a sheet's orders and keys holds for it too. Print lights the plain step at once. The dodges and burns follow in the order given, and each waits for `press`, so that the printer can get a card in place. During a print, `expose`, `wait` and `interrupted` end in one more word, before any tag: `plain`, `dodge` or `burn`. In the print above, T is 14.3 seconds, of which the plain step has 11.3 and the dodge has 3.0.

A key that quotes an older order only gets the standing order again, and one that quotes a number that the controller hasn't reached is refused as `unknown-sequence`. Print's SEQUENCE is judged first, in that way. Then the first of these that fits applies:
1. While a sheet is under way, it's treated as Start is.
2. It's refused as `bad-settings` if it isn't in the form above, or STRIP isn't a whole number from 0 to 99.
3. It's refused as `no-such-strip` if the latest test has no such complete strip, or there's no test.
4. It's refused as `bad-settings` if T or any step would be under 0.1 seconds or over a day. Each is judged by itself, once it's rounded. So T and a burn may come to more than a day, and half of 0.1 seconds is allowed.

### Dropping a step: `drop`
In answer to a print's `wait` for a burn, Drop takes that step out of the print. The later steps move up one place and keep their times, and STRIPS is one less. The reply is a new order: `wait` for the step that's now next, or `finished` if none is left. Several burns may be dropped in a row. This begins the same print again, and drops its burn:

    timer left 7 12 print 2 plus 1/6 burn 1/2 dodge 1/3    # left 13 expose 0 3 11.3 7 plain
    timer left 7 13 off                                    # left 14 wait 1 3 5.9 burn
    timer left 7 14 drop                                   # left 15 wait 1 2 3.0 dodge
    timer left 7 15 drop                                   # left 15 refused wrong-key

A dodge can't be dropped, since its time is part of T, and the whole print would come out too light. To do without one, press the button and leave the card out, with the lens uncapped.

Drop's SEQUENCE is judged as any key's is, and from another boot at an order to expose, it tells of the reboot. Otherwise it's refused as `wrong-key` at a dodge, during a test sheet, while the lamp is lit, at an interrupted step, and with no sheet under way.

### Withdrawing a key
The network may still hold a key after its timer has been switched off. So when a `poll` or `off` quotes a standing `wait` or `interrupted`, and comes from another boot than the report that made that order, the order is *renumbered*: it's given again under the next number, and that report has then made it. Nothing else about the sheet changes, and any key from before now answers an older order, and does nothing. Here the printer presses Cancel at that dodge, and then switches the timer off and on, so that it becomes boot 8. The Cancel arrives late and does nothing, and the print is finished:

    timer left 8 0 poll       # left 15 wait 1 2 3.0 dodge
    timer left 8 15 poll      # left 16 wait 1 2 3.0 dodge
    timer left 7 15 cancel    # left 16 wait 1 2 3.0 dodge
    timer left 8 16 press     # left 17 expose 1 2 3.0 8 dodge
    timer left 8 17 off       # left 18 finished

A key that answers the standing order works from any boot. One that's pressed just as the order is renumbered does nothing, so press it again. `idle` and `finished` are never renumbered.

**Switching off doesn't always withdraw a key, so read the display before you go on.**
- A key still acts if it arrives before the new boot has polled with the standing order's number. That poll follows the first order that the timer shows, so the display may change once more. A burn or the whole sheet may then be gone.
- A poll that gets `later` doesn't count as heard, since the new number wasn't saved. A withdrawn key still acts if it arrives after the disk recovers, and before the timer's next poll.
- A withdrawn Start or Print may still begin a sheet, even after that poll.
- The lamp stays off either way, and an exposure that the key asked for shows as `interrupted`.

### What a timer must do
It needs to remember nothing through a reboot.
1. Report at once when something happens, and again every half second. Repeat an event until it heeds an order or a refusal, and take no other key meanwhile.
2. Heed a reply only if it has this timer's name. An order also needs a higher number than any order that it has heard in this boot, and a refusal has to quote its current SEQUENCE. Ignore any other, since it may be a late copy.
3. Light the lamp only for an `expose` that has its current BOOT. For any other BOOT, just quote that order's number in its polls, which tells the controller of the reboot.
4. Send `off` only after the full time. While the lamp is lit, take no key but Cancel, which puts it out and sends `cancel`.
5. Pick a TAG that it has never used before when it starts, and another for each key that it takes. Put the latest in every report, and ignore a reply that doesn't have it.

## What's proved
`stet prove` shows that these rules hold for every input. They say what the controller does with a report, and what it answers. A sheet is a test or a print, and a print's strips are its steps. A report *answers* the order whose SEQUENCE it quotes. The rules all share these limits:
- They hold while the server runs. That they hold across a restart is only tested.
- They hold for each report that the controller handles. That it handles every report that arrives, and sends the reply, is only tested. So is reading and writing the datagrams' text.
- While the disk is failing, a report may get `later` in place of what a rule promises.
- They're about orders, and not the lamp. A repeated report gets the standing order again, even an `expose`, so it's the timer's rules that keep the paper from being exposed twice.
- They take the word of the log, which is Stet's server/wal, and of the socket.

Most of the claims behind them are in src/enlarger_claims.stet, under the same headings. Those on working out times are in src/strips.stet, src/prints.stet and src/f_stops.stet, and those on an order's strip are in src/enlarger.stet. Those on replies, saving and serving are in src/controller.stet, src/journal.stet and src/timers.stet.

**Times**
- A test strip's time is exactly base × 2^(n × increment), to the nearest tenth, and is never shorter than the one before.
- A print's T, dodges and burns are exactly as the table above gives them. The plain step is first, and the rest are in the order given.
- A print's plain step and dodges add up to exactly T, whatever is dropped.
- An `expose`, `wait` or `interrupted` is for the first strip that isn't complete, and gives that strip's time. It names the step's kind in a print, and no kind in a test.

**Going through a sheet**
- Only the right key, in answer to the standing order, makes a new order to expose. For an interrupted strip, that key is Redo.
- A strip is completed exactly when the boot that was told to expose it reports `off` for that exposure, unless the printer has chosen Redo or Cancel since. That holds however often the order has been renumbered. No other report moves a sheet on, except a Drop.
- Drop, in answer to the standing `wait` for a burn, takes out that step and no other. The rest keep their times, kinds and order. Drop takes out nothing at any other time, and never makes a new order to expose.
- Cancel, in answer to the standing order, gives up a sheet that's under way. Nothing else gives one up.
- If another boot answers the standing order to expose, with anything but Cancel, the strip is interrupted.

**Withdrawing a key**
- A `wait` or `interrupted` is renumbered exactly when a `poll` or `off` quotes it, from another boot than the one that made it. One from an earlier version's data was made by no boot.
- Once a boot's poll of the standing order has been answered, in a sheet that's under way, no key from before that boot does anything. This takes it that a BOOT is never used twice, and that a key quotes an order that its timer had heard.
- Renumbering never makes an order to expose, and never changes the sheet's place, its steps or the latest test. Nor does any poll.

**Printing from a test**
- A print is only made from a complete strip of the latest test.
- The latest test only changes when a test sheet's strip is completed, and is then just that sheet's complete strips. So no print changes it, and nor does a Start that's cancelled before its first strip is complete.
- A Print that answers the standing order begins a print, unless one of the four cases under Prints fits. A refusal gives the reason of the first that fits.

**Repeats and refusals**
- Each new order has the next sequence number, and a report that has been acted on does nothing if it comes again.
- A key that answers an older order does nothing. One that answers the standing order gets a new order or a refusal.
- A refusal changes nothing, and quotes the report's own SEQUENCE. A key that's refused as `wrong-key`, `bad-settings` or `no-such-strip` does nothing if it comes again.
- `poll` and `off` are only refused for a SEQUENCE that the controller hasn't reached.
- Every reply has its report's TAG.

**Saving and serving**
- A change only takes effect, and its timer only hears of it, after the log has said that it's saved.
- A report only changes its own enlarger, and nothing else changes or forgets one.
- The reply is `later` exactly when the log fails to save, or is in doubt about what a restart would find.
- The controller only stops reading reports for a shutdown, or because its own socket has closed or failed. A timer that has gone away doesn't stop it.

## What's checked as it runs
- A record that's loaded has to be an enlarger whose place is within its sheet. Otherwise the server doesn't start.
- The server would end if an enlarger reached 2^56 orders, sooner than use a number twice.

## What's only tested
`stet test --scripts` tests the following, and nothing proves it.

**Restarts and old data**
- A restart loads what was saved. So a sheet resumes at the right strip or step with the same latest test, a dropped step stays gone, and withdrawn keys stay out of date. Compacting the log keeps every enlarger. Simulations kill the server, cut its power and break its disk.
- The latest test is found in a log that the version before prints wrote, and a sheet goes on from the logs that the versions before Drop and before renumbering wrote.

**The timers' rules**
- With the first four rules, the paper gets each strip once and in order, unless the printer chooses Redo or Drop. A print loses at most one burn for each press of Drop, and no sheet gets stuck.
- With the fifth too, a key that a timer has given up never takes effect, and a timer never shows an order that had been replaced before it started.

The tests' timers keep just those rules, and reboot. Their printers pause, cancel, press wrong keys, and run two tests and two prints, or else a print whose burns they drop. The network loses, copies and reorders datagrams, brings back old ones, and gives each timer the others' replies. The club's own timers have to keep those rules too, since the controller can't stop the network from copying a reply.

**Datagrams and limits**
- Datagrams are read and written as this page says, which includes judging whether a Print is in the right form.
- Each report is handled, and its reply goes to its sender.
- The limits on sizes and the exit codes are as this page and NOTES.md give them.
