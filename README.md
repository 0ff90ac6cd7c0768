# Art Room Pottery Kiln
A TCP server that plays a three-zone pottery kiln and its controller, so that a remote monitor can be tried without risking anyone's work. The controller ends a firing on heat work, the combined effect of time and temperature, and decides after a power cut whether the load can still be finished. It drives no real kiln.

    stet build
    tmp/main --listen 127.0.0.1:7391 --speed 0

`--speed` is the number of kiln minutes in a real one, up to 3600. It's 1 by default, and at 0 only `ADVANCE` moves the clock. The kiln is saved in `--data` (./data by default), and any time for which the server is down counts as a power cut. There's no sign-in, so listen only where every caller is trusted.

## A night's firing
Connect with `nc 127.0.0.1 7391`, and type the lines marked `>`.

    > PIECE 6 damp
    OK pieces=1 drying_limit=62 limit=250
    > FIRE 150:1220:40
    ERR too_fast segment=1 limit=62
    > FIRE 60:120:30 150:1120:0 60:1220:40
    OK ends_at=670 opens_at=1823
    > ELEMENT bottom 75
    OK
    > ADVANCE 700
    OK minute=700
    > CUT
    OK
    > ADVANCE 20
    OK minute=720
    > RESTORE
    OK decision=resumed
    > STATUS
    OK minute=720 state=holding power=on lid=latched pieces=1 zones=1137.0,1147.1,1142.4 elements=100,100,75 weak=bottom segment=3/3 held=30 work=94,95,81 outcome=matured final_hold=88/40 ends_at=778 opens_at=1927 last_cut=20 decision=resumed
    > OPEN
    ERR latched
    > ADVANCE 1207
    OK minute=1927
    > OPEN
    OK

## The protocol
Each request and each reply is one line. Temperatures are in °C, rates in °C an hour, and times in minutes on the kiln's clock.

| Request | What it does |
|-|-|
| `PIECE mm dry\|damp [rate]` | Adds a piece of 1 to 100 mm, up to 500 of them. Its limit is 1500 / mm, at most 300, and a quarter of that below 120 °C if it's damp. `rate` can lower it. The reply has the load's limits below and from 120 °C |
| `FIRE rate:celsius:hold …` | Starts a program of up to 32 segments. Each is a ramp and a hold of up to 1440 minutes, and ends hotter than the last, at 21 to 1300 °C |
| `CHECK rate:celsius:hold …` | Checks and forecasts a program without starting it |
| `STATUS` | Describes the kiln |
| `STOP` | Ends the firing, which can't then be resumed |
| `OPEN` | Opens the lid and takes every piece out. It's latched during a firing, and while any zone is above 50 °C |
| `CUT`, `RESTORE` | Turn the power off and on. If that interrupted a firing, the decision is `resumed`, `finished` or `abandoned` |
| `ELEMENT top\|middle\|bottom percent` | Sets an element's strength. Below 80 it's reported as weak |
| `ADVANCE minutes` | Moves the clock on, by up to 1,000,000 |

In a status, lists go top, middle, bottom, and the fields from `segment` on are there from `FIRE` until `OPEN`.

| Field | Meaning |
|-|-|
| `state` | `loading`, `ramping`, `holding`, `paused` (by a power cut), `cooling` or `cooled` |
| `segment`, `held` | The current segment, and the minutes of its hold so far |
| `work` | Each zone's heat work, as a percentage of what the program gives in a perfect kiln |
| `outcome` | How the firing ended or is expected to: `matured`, `overfired`, `stalled`, `chilled`, `abandoned` or `stopped` (see NOTES.md) |
| `final_hold` | The minutes that it's expected to last, and the minutes that were programmed |
| `ends_at`, `opens_at` | When the heating is expected to end, if it hasn't, and when the lid should unlatch |
| `last_cut`, `decision` | The length of the last cut that interrupted this firing, if any, and what was decided |

A refusal changes nothing, and is `ERR` with one of `bad_arguments`, `full`, `empty`, `in_use`, `too_fast`, `cannot_finish`, `no_power`, `not_firing`, `latched` or `not_saved`. After `ERR maybe_saved` or no reply, look at the status before you try again. The connection is closed after `unknown_command`, `line_too_long` (over 1,024 bytes), `too_many_connections`, or 15 silent minutes.

## What's proved
These hold for the simulated kiln, for every load, program and order of events.
- A load is never fired by a program that's too fast for one of its pieces, and no other program is called too fast.
- In no minute does a zone rise by more than any piece's limit, even while it recovers from a cut.
- Until the load is taken out, its heat work never falls, its program never goes back a segment or a minute of a hold, and a firing that has ended never restarts. A minute without power uses up none of the program.
- The lid opens exactly when no firing is running and every zone is at 50 °C or below.
- A load is called matured only if every zone's measured heat work has reached the target and none has reached twice that. Once every zone has reached it, or one has doubled it, nothing gets hotter.

The rest is only tested: measuring heat work and working out its target, the kiln's physics, the forecasts, the decision after a cut, reading requests and writing replies, keeping time, and that confirmed commands survive crashes and a failing disk. Every save is also checked at run time, and refused if it would set a firing back or unload a latched kiln.
