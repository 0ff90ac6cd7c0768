# Art Room Pottery Kiln
A TCP server that plays a three-zone pottery kiln and its controller, so that a remote monitor can be tried without risking anyone's work. The controller ends the heating on heat work, the combined effect of time and temperature, and decides after a power cut whether the load can still be finished. It can cool the load slowly, and warns if that may crack. It drives no real kiln.

    stet build
    tmp/main --listen 127.0.0.1:7391 --speed 0

`--speed` is the number of kiln minutes in a real one, up to 3600. It's 1 by default, and at 0 only `ADVANCE` moves the clock. The kiln is saved in `--data` (./data by default), and any kiln minutes for which the server is down count as a power cut. There's no sign-in, so listen only where every caller is trusted.

**Mend the disk before you restart a server that shows `behind`,** and wait for that to go. Minutes that aren't saved count as a power cut at the next start, which can ruin the load. A shutdown that can't save them says so on standard error, and exits with 1.

It has four limits:
- The numbers weren't measured on a real kiln. A potter should check the heating limits, the heat work curve and the kiln's power and losses before anyone copies them to one.
- Slow cooling at 650 °C or below counts as heat work only when `FIRE` or `CHECK` judges a program. It isn't in `work`, and no element is kept off for it. So if a cut or an element changes how a low firing goes, its cooling can take it past twice its target, and it's still called `matured`.
- Setting the real clock back while the server is down hides that much of the cut, so a load that would have chilled may be resumed. So does a step back that the server went down without saving.
- A correction doesn't judge the minutes that have already passed again. A zone that was at risk by the wrong details stays in `crack_risk`, and one that has already cooled too fast for the right ones isn't added.

## A night's firing
Connect with `nc 127.0.0.1 7391`, and type the lines marked `>`.

    > PIECE 6 damp
    OK pieces=1 drying_limit=62 limit=250
    > FIRE 150:1220:40
    ERR too_fast segment=1 limit=62
    > FIRE 60:120:30 150:1120:0 60:1220:40
    OK ends_at=670 opens_at=1823
    > ELEMENT bottom 75
    OK
    > ADVANCE 700
    OK minute=700
    > CUT
    OK
    > ADVANCE 20
    OK minute=720
    > RESTORE
    OK decision=resumed
    > STATUS
    OK minute=720 state=ramping power=on lid=latched pieces=1 zones=1137.0,1147.1,1142.4 elements=100,100,75 weak=bottom segment=3/3 held=30 work=94,95,81 outcome=matured final_hold=30/40 ends_at=778 opens_at=1927 last_cut=20 decision=resumed
    > OPEN
    ERR latched
    > ADVANCE 1207
    OK minute=1927
    > OPEN
    OK

A thick piece may crack unless its program cools it too. This is on a fresh kiln.

    > PIECE 20 dry
    OK pieces=1 drying_limit=75 limit=75
    > CHECK 60:1100:0 60:1220:20
    OK ends_at=1220 opens_at=2373 crack_risk=top,middle,bottom
    > FIRE 60:1100:0 60:1220:20 9999:1160:30 83:760:0 9999:650:0 75:300:0
    OK ends_at=1907 opens_at=2597

## The protocol
Each request and each reply is one line. Temperatures are in °C, rates in °C an hour, and times in minutes on the kiln's clock.

| Request | What it does |
|-|-|
| `PIECE mm dry\|damp [rate]` | Adds a piece of 1 to 100 mm, up to 500 of them. Its limit is 1500 / mm, at most 300, and a quarter of that below 120 °C if it's damp. `rate` can lower it. The reply has the load's limits below and from 120 °C |
| `CORRECT number mm dry\|damp [rate]` | Replaces all of a piece's details, at any time until the load is taken out, and replies as `PIECE` does. A piece's number is the `pieces` that `PIECE` gave for it. A firing carries on with its program, and the limits and `crack_risk` go by the new details from then on. It's refused as `too_fast` if the heating could still be too fast for the piece, even after a cut (see NOTES.md). The firing then goes on with the old details, and the piece can be corrected once the heating ends. `STOP` ends it now, but also skips the cooling segments, so it may do more harm if the segment that's named is already finished |
| `FIRE rate:celsius:hold …` | Starts a program of up to 32 segments. Each is a ramp that ends at 21 to 1300 °C, and a hold of up to 1440 minutes. Each ends hotter than the last, up to the hottest, and any after that are cooling segments, which each end cooler. One of those that ends below 650 °C can't be faster than the load's `limit`. It's refused as `cannot_finish outcome=overfired` if its cooling segments are forecast to bring a zone to twice its heat work, at any temperature |
| `CHECK rate:celsius:hold …` | Checks and forecasts a program without starting it |
| `STATUS` | Describes the kiln |
| `STOP` | Turns the elements off and ends the firing, which can't then be resumed. In a cooling segment it keeps the outcome |
| `OPEN` | Opens the lid and takes every piece out. It's latched during a firing, and while any zone is above 50 °C |
| `CUT`, `RESTORE` | Turn the power off and on. If the cut began in the heating, the decision is `resumed`, `finished` or `abandoned`, and if it began in a cooling segment, it's `cooling`. None of those skips the cooling segments |
| `ELEMENT top\|middle\|bottom percent` | Sets an element's strength. Below 80 it's reported as weak |
| `ADVANCE minutes` | Moves the clock on, by up to 1,000,000 |

In a status, lists go top, middle, bottom, and the fields from `segment` to `decision` are there from `FIRE` until `OPEN`.

| Field | Meaning |
|-|-|
| `state` | `loading`, `ramping`, `holding`, `slow_cooling` (in a cooling segment), `paused` (by a power cut), or after the firing `cooling` or `cooled`. A kiln that's being heated is `holding` when one zone is at the segment's temperature and the others are within 15 °C, and otherwise `ramping`, as it is while it reheats |
| `segment`, `held` | The current segment among all of them, and the minutes of its hold so far. Only a minute that has power and begins at temperature counts |
| `work` | Each zone's heat work, as a percentage of what the program's heating gives in a perfect kiln. Slow cooling above 650 °C adds to it |
| `outcome` | How the heating ended or is expected to: `matured`, `overfired`, `stalled`, `chilled`, `abandoned` or `stopped` (see NOTES.md) |
| `final_hold` | The minutes of the hottest segment's hold when the heating ends, as expected or as they were, or 0 if that's before that segment, and the minutes that were programmed |
| `ends_at`, `opens_at` | When the firing is expected to end, with its cooling segments, if it hasn't, and when the lid should unlatch |
| `crack_risk` | The zones that have fallen faster than the load's `limit` between 650 and 200 °C, or are forecast to. It's left out if there are none. `FIRE` and `CHECK` give it too, and it refuses nothing |
| `last_cut`, `decision` | The length of the last cut that interrupted this firing, if any, and what was decided |
| `behind` | A warning that the status is out of date, with or without a firing. It comes last, whenever the status leaves out a minute that has been due for five real seconds, as when a save hangs or the server was paused. It also comes from a failed save of the minutes that are due until they're saved. It's the whole kiln minutes that are due by the real clock and that the status doesn't include, and is left out if that's 0. Every other field describes the last saved minute |

A refusal changes nothing, and is `ERR` with one of `bad_arguments`, `full`, `empty`, `no_piece`, `in_use`, `too_fast`, `cannot_finish`, `no_power`, `not_firing`, `latched` or `not_saved`. After `ERR maybe_saved` or no reply, look at the status before you try again. The connection is closed after `unknown_command`, `line_too_long` (over 1,024 bytes), `too_many_connections`, or 15 silent minutes.

## What's proved
These hold for the simulated kiln, for every load, program and order of events.
- **Programs.** `FIRE` and `CHECK` call a program too fast exactly when it heats too fast for one of the pieces, or has a cooling segment that ends below 650 °C and is too fast for one. With power, a waiting load is fired exactly when the program isn't too fast, will mature it, won't need an element kept off to prevent overfiring and won't bring a zone to twice its heat work. That last count has every minute in which an element slows a zone's fall, at any temperature, and `CHECK` accepts no program that fails it.
- **Corrections.** A correction gives the piece that it names the new details, and changes nothing else in the kiln, nor the number of pieces. A correction to a piece that's there is refused only if the heating could still be too fast for it, even by climbing back after a cut. No other command changes a piece.
- **Heating.** In no minute does a zone rise by more than any piece's limit, by its details at the time, even while it recovers from a cut. Advancing the clock plays each of its minutes exactly once, and nothing else changes a temperature.
- **Holds.** A minute of the heating counts once toward the current hold if it has power and begins at that hold's temperature, and otherwise not at all. The program moves to the next heating segment only when all of the hold has been served. A kiln that's being heated is called `holding` when it's at that temperature, and otherwise `ramping`, and no other kiln is called either.
- **Cooling.** The cooling segments begin as soon as the heating ends, unless it was stopped, and their holds and heat work follow the rules in NOTES.md. While they have power, no zone falls faster than the segment's rate, unless its element is too weak or is off to prevent overfiring. Nor is a zone then put at risk of cracking, unless its element is weak or a correction has made a cooling segment too fast for the load. Cooling never makes a zone hotter, brings its `work` to twice the target or changes an outcome.
- **The warning.** A zone is recorded as at risk exactly when a minute between 650 and 200 °C has cooled it too fast for the pieces as they were then described. It stays so until the load is taken out. `crack_risk` is those zones and the ones that are forecast to join them.
- **Power cuts.** Until the load is taken out, its heat work never falls, its program never goes back a segment or a minute of a hold, and a firing that has ended never restarts. A minute without power uses up none of the program.
- **The decision.** When the power returns, the heating is resumed exactly when going on would mature it, if the power stays on and the elements stay as they are. The same goes for a restart after a kiln minute or more, and one after none changes nothing in the kiln. The decision is `cooling` exactly when the cut began in a cooling segment. A load that's being heated has never been chilled: once a zone has been to 800 °C, the heating ends in the minute that any zone falls below 573 °C.
- **The end.** Every firing that has power comes to an end. A load is called matured only if every zone's heat work has reached the target and none has reached twice that. Once the heating has ended, nothing gets hotter.
- **The lid.** It opens exactly when no firing is running and every zone is at 50 °C or below.
- **Forecasts.** The outcome, the final hold, the end of the firing and the opening time come true to the minute, and just the zones that were forecast are put at risk before then. That supposes no cut, restart or `STOP`, and that the elements and pieces stay as they are.
- **Saves.** No command, tick of the clock or restart can save a firing that's been set back, drop a piece or forget a risk without unloading the kiln, unload a latched kiln or set the clock back. A save that changes a piece changes no other, nor the firing or the clock. Those rules are also checked on every save. The saved temperatures and progress are just what the minutes on the clock have made of them.

Each minute of a firing is proved to follow the rules in src/model.stet, which are written separately from the controller, and "would mature" means by those rules. So the proofs can't tell whether the rules suit real clay (see NOTES.md). In particular, "heat work" is only what the controller counts. That leaves out a zone's free fall after the heating ends, and once a program has been accepted, its slow cooling at 650 °C or below. Either can take a matured load past twice its target.

The proofs take three things as given, which are only tested: the kiln's physics, the heat work of a minute at each temperature, and a program's target. Generated nights compare those with a plain kiln that shares no code with the real one. A piece's limit is proved, except that a damp piece under 5 mm is only proved to dry at no more than 375 / mm. That it's held to 75 is only tested.

The rest is only tested too: that cooling segments make no difference to the heating, the segment and the hold that a status gives for them, the reported length of a cut, setting elements and reporting weak ones, reading each request and doing what it names, writing replies (with the limits and zones that they name), and that whatever was confirmed or shown, such as a correction, survives crashes and a failing disk.

Given the real time, counting the minutes that are due is proved, and so is the number for `behind`, which is all of them if one is five seconds overdue or their save has failed, and otherwise 0. Reading that time, and making up for a clock that's set back, are only tested. It's also only tested that the server plays the minutes that are due, by itself and before each command, that it plays just its downtime as a power cut, that a shutdown fails if it leaves minutes unsaved, and that a status gives that number and is sent at once.
