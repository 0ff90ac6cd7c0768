# Art Room Pottery Kiln
An art therapist fires patients' pottery overnight, and none of the pieces can be made again. This TCP server plays the kiln and its controller, so that a remote monitor can be tried without risking anyone's work. It drives no real kiln.

You describe the pieces, start a program of ramps and holds, and poll the kiln's three zones: top, middle and bottom. The controller refuses a program that's too fast for the clay. It ends the heating on *heat work*, the combined effect of time and temperature, and decides after a power cut whether the load can still be finished. It can also cool the load slowly, and warns if the load may crack.

## A first firing
Build the server and start it. At `--speed 0`, the kiln's clock moves only when you send `ADVANCE`.

    stet build
    tmp/main --listen 127.0.0.1:7391 --speed 0 --data tmp/first-kiln

In another terminal, connect with `nc 127.0.0.1 7391`, and type what follows each `>`. Temperatures are in °C, rates in °C an hour, and times in minutes on the kiln's clock.

First enter a damp piece that's 6 mm thick. A program is a list of segments, each written as `rate:celsius:hold`. The first one here would dry the piece too fast, so it's refused.

    > PIECE 6 damp
    OK pieces=1 drying_limit=62 limit=250
    > FIRE 150:1220:40
    ERR too_fast segment=1 limit=62
    > FIRE 60:120:30 150:1120:0 60:1220:40
    OK ends_at=670 opens_at=1823

The firing should end at minute 670, and the lid should unlatch at minute 1823. Now give it a bad night, with a weak element and a power cut of twenty minutes.

    > ELEMENT bottom 75
    OK
    > ADVANCE 700
    OK minute=700
    > CUT
    OK
    > ADVANCE 20
    OK minute=720
    > RESTORE
    OK decision=resumed
    > STATUS
    OK minute=720 state=ramping power=on lid=latched pieces=1 zones=1137.0,1147.1,1142.4 elements=100,100,75 weak=bottom segment=3/3 held=30 work=94,95,81 outcome=matured final_hold=30/40 ends_at=778 opens_at=1927 last_cut=20 decision=resumed

The bottom zone has had 81% of its heat work, and the load is still expected to mature. The lid stays latched until the kiln is cool.

    > OPEN
    ERR latched
    > ADVANCE 1207
    OK minute=1927
    > OPEN
    OK

A thick piece may crack unless its program cools it too. The kiln is saved in its `--data` folder, so start the server again with a new folder to try this on a fresh kiln.

    > PIECE 20 dry
    OK pieces=1 drying_limit=75 limit=75
    > CHECK 60:1100:0 60:1220:20
    OK ends_at=1220 opens_at=2373 crack_risk=top,middle,bottom
    > FIRE 60:1100:0 60:1220:20 9999:1160:30 83:760:0 9999:650:0 75:300:0
    OK ends_at=1907 opens_at=2597

## Requests
Each request and each reply is one line. All callers share one kiln.

| Request | What it does |
|-|-|
| `PIECE mm dry\|damp [rate]` | Adds a piece to the load. |
| `CORRECT number mm dry\|damp [rate]` | Replaces a piece's details. |
| `FIRE rate:celsius:hold …` | Starts a program. |
| `CHECK rate:celsius:hold …` | Checks and forecasts a program without starting it. |
| `STATUS` | Describes the kiln. |
| `STOP` | Turns the elements off and ends the firing, which can't be resumed. |
| `OPEN` | Opens the lid and takes every piece out. |
| `CUT`, `RESTORE` | Turn the power off and on. |
| `ELEMENT top\|middle\|bottom percent` | Sets an element's strength. |
| `ADVANCE minutes` | Moves the clock on, by up to 1,000,000 minutes. |

### Pieces
The kiln holds up to 500 pieces, each 1 to 100 mm thick. A piece's limit is the fastest that it may be heated. That's 1500 / mm, at most 300, and a quarter of that below 120 °C if it's damp. You can lower it by giving a `rate`. The reply has the whole load's limits: `drying_limit` below 120 °C, and `limit` from there up.

**Read every reply before you send `FIRE`.** If you paste a list, `FIRE` still runs after a refused `PIECE`. The firing then does nothing to protect that piece, and it can't be added afterward.

### Programs
A program has up to 32 segments. Each is a ramp that ends at 21 to 1300 °C, and then a hold of up to 1440 minutes. The heating segments each end hotter than the last. Any after the hottest are cooling segments, which each end cooler.

`FIRE` and `CHECK` refuse a program in these cases:
- It's `too_fast` if it heats a piece faster than its limit, or has a cooling segment that ends below 650 °C and is faster than the load's `limit`.
- It's `cannot_finish` if the heating isn't forecast to mature the load. The reply names the outcome that is forecast.
- It's `cannot_finish outcome=overfired` if its cooling segments are forecast to bring a zone to twice its heat work, at any temperature.

The lid is latched during a firing, and afterward while any zone is above 50 °C.

### Power cuts
If a cut interrupted a firing, `RESTORE` gives the controller's decision. No decision skips the cooling segments.

| Decision | Meaning |
|-|-|
| `resumed` | The heating goes on, since it can still mature the load. |
| `finished` | The load matured during the cut. |
| `abandoned` | The heating is over, and the load didn't mature. |
| `cooling` | The cut began in a cooling segment. |

### Correcting a piece
`CORRECT` replaces all of a piece's details, at any time until the load is taken out, and replies as `PIECE` does. A piece's number is the `pieces` that `PIECE` gave for it. From then on, the limits and `crack_risk` go by the new details.

A firing carries on with its program. So if only a cooling segment is too fast for the new details, the correction is taken and `crack_risk` warns, but the cooling isn't slowed.

A correction is refused as `too_fast` if the heating could still be too fast for the piece, even by climbing back after a cut. The firing then goes on with the old details, and the status gives no warning. You can correct the piece once the heating ends. `STOP` ends it now, but also skips the cooling segments, so it may do more harm if the segment that was named is already finished.

A correction doesn't judge the minutes that have already passed again. A zone that was at risk by the wrong details stays in `crack_risk`, and nothing warns that a piece has already been heated or cooled too fast for the right ones.

### Refusals
A refusal changes nothing. It's `ERR` with one of `bad_arguments`, `full`, `empty`, `no_piece`, `in_use`, `too_fast`, `cannot_finish`, `no_power`, `not_firing`, `latched` or `not_saved`. After `ERR maybe_saved` or no reply, look at the status before you try again.

The connection is closed after `unknown_command`, `line_too_long` (over 1,024 bytes), `too_many_connections`, or 15 silent minutes.

## Reading a status
Lists go top, middle, bottom. The fields from `segment` to `decision` appear only between `FIRE` and `OPEN`.

| Field | Meaning |
|-|-|
| `minute` | The kiln's clock. |
| `state` | What the kiln is doing (see below). |
| `power`, `lid`, `pieces` | Whether there's power, whether the lid is latched, and the number of pieces. |
| `zones` | Each zone's temperature. |
| `elements`, `weak` | Each element's strength, and the zones where that's below 80. |
| `segment`, `held` | The current segment among all of them, and the minutes of its hold so far. |
| `work` | Each zone's heat work, as a percentage of its target. |
| `outcome` | How the heating ended, or is expected to (see below). |
| `final_hold` | The hottest segment's hold, as served and as programmed. |
| `ends_at` | When the firing should end, with its cooling segments, if it hasn't yet. |
| `opens_at` | When the lid should unlatch. |
| `crack_risk` | The zones that may crack the load, if there are any (see below). |
| `last_cut`, `decision` | The length of the last cut that interrupted this firing, if any, and what was decided. |
| `behind` | A warning that the status is out of date (see "Running in real time"). |

The target for `work` is what the program's heating gives in a perfect kiln. Slow cooling above 650 °C adds to `work` too. Heat work alone ends the heating, so the final hold can be shorter or longer than was programmed. The first number in `final_hold` is its minutes when the heating ends, as expected or as they were, and is 0 if that's before the hottest segment. In any hold, a minute counts only if it has power and begins at temperature.

A zone is in `crack_risk` if it has fallen faster than the load's `limit` between 650 and 200 °C, or is forecast to. `FIRE` and `CHECK` give this warning too, and it refuses nothing.

| State | Meaning |
|-|-|
| `loading` | No firing has been started. |
| `holding` | The kiln is being heated, one zone is at the segment's temperature, and the others are within 15 °C. |
| `ramping` | The kiln is being heated, or reheated, and isn't holding. |
| `slow_cooling` | A cooling segment is running. |
| `paused` | The firing is waiting for power. |
| `cooling`, `cooled` | The firing is over, and the kiln is still hot, or is cool enough to open. |

| Outcome | Meaning |
|-|-|
| `matured` | Every zone has had its heat work. This is the one that you want. |
| `overfired` | A zone has had twice its heat work. |
| `stalled` | The elements couldn't make the kiln climb, for twelve hours in all. |
| `chilled` | One zone had been to 800 °C, and then one fell below 573 °C. Reheating may crack the clay. |
| `abandoned` | When the power returned, going on wouldn't have matured the load. |
| `stopped` | A caller stopped the heating. `STOP` in a cooling segment keeps the earlier outcome. |

## Running in real time
`--speed` is the number of kiln minutes in a real one. It's 1 by default, and can be up to 3600. The kiln is saved in `--data`, which is ./data by default, and any kiln minutes for which the server is down count as a power cut.

**There's no sign-in, so listen only where every caller is trusted.** Anyone who can connect may send any command, even a `STOP` that can't be undone.

A status ends with `behind=N` when it's out of date, with or without a firing. N is the whole kiln minutes that are due by the real clock and that the status leaves out, and it's never 0. Every other field describes the last minute that was saved. The warning appears once a minute has been due for five real seconds, as when a save hangs or the server was paused. If the minutes that are due fail to save, it appears at once, and stays until they're saved.

**Mend the disk before you restart a server that shows `behind`,** and wait for the warning to go. Minutes that aren't saved count as a power cut at the next start, which can ruin the load. A shutdown that can't save them says so on standard error, and exits with 1.

## Limits
- The numbers weren't measured on a real kiln. A potter should check the heating limits, the heat work curve and the kiln's power and losses before anyone copies them to one.
- A zone's free fall after the heating isn't counted as heat work. So a load that's called `matured` can really have had over twice its target.
- Slow cooling at 650 °C or below counts as heat work only when `FIRE` or `CHECK` judges a program. It isn't in `work`, and no element is kept off for it. So if a cut or an element changes how a low firing goes, its cooling can take it past twice its target, and it's still called `matured`.
- A load is given up as `stalled` even if it's minutes from maturing, and no command extends the twelve hours.
- Setting the real clock back while the server is down hides that much of the cut, so a load that would have chilled may be resumed. So does a step back that the server went down without saving.
- A server that's paused, or whose machine sleeps, counts as having power. The same time with the server down would be a cut.
- This version opens an earlier one's data, but an earlier one may refuse what this one has saved.

NOTES.md has the finer rules.

## What's proved
These hold in the simulated kiln, for every load, program and order of events.

**Programs and pieces**
- A program is called too fast exactly when it's too fast for one of the pieces.
- With power, a waiting load is fired exactly when its program isn't too fast, will mature it and won't need an element kept off or bring a zone to twice its heat work. That count includes slow cooling at any temperature, and `CHECK` passes no program that fails it.
- A correction changes just the piece that it names, and no other command changes a piece. One for a piece that's there is refused only if the heating could still be too fast for it.

**Heating**
- No zone ever rises faster than a piece's limit, by its details at the time, even after a cut.
- Advancing the clock plays each minute exactly once, and nothing else changes a temperature.
- A hold counts just the minutes that have power and begin at temperature, and the next heating segment waits for all of them. `holding` and `ramping` mean just what the table above says.
- A load is called matured only if every zone has reached its target and none has reached twice that.
- Every firing that has power comes to an end. Once the heating has ended, nothing gets hotter.

**Cooling**
- The cooling segments begin as soon as the heating ends, unless it was stopped, and follow the rules in NOTES.md. They never bring a zone's `work` to twice the target, or change an outcome.
- While they have power, no zone falls faster than the segment's rate, unless its element is too weak or is off to prevent overfiring. Nor is a zone then put at risk of cracking, unless its element is weak or a correction has made a cooling segment too fast.
- `crack_risk` is just the zones that have cooled too fast for the pieces as they were then described, and those that are forecast to. One that has done so stays there until the load is taken out.
- The lid opens exactly when no firing is running and every zone is at 50 °C or below.

**Power cuts**
- A firing never loses heat work, goes back a segment or a minute of a hold, or restarts once it has ended. A minute without power uses up none of the program.
- After a cut, or a restart of a kiln minute or more, the heating is resumed exactly when going on would mature the load. No firing goes on heating a chilled load.
- The decision is `cooling` exactly when the cut began in a cooling segment.
- A restart of no kiln minutes changes nothing in the kiln.

**Forecasts, saves and time**
- The outcome, the final hold, `ends_at`, `opens_at` and the zones at risk come true to the minute, unless there's a cut, a restart or a `STOP`, or an element or a piece changes.
- Nothing can save a firing or a clock that's been set back, or unload a latched kiln. Only unloading drops a piece or forgets a risk, and a save that changes a piece changes no other, nor the firing or the clock. These rules are also checked on every save.
- The saved temperatures and progress are just what the minutes on the clock have made of them.
- Given the real time, the minutes that are due and the number for `behind` are counted exactly. So is a restart's downtime, and if the clock has been set back past the last saved minute, the kiln doesn't wait for it.

Each minute of a firing is proved to follow the rules in src/model.stet, and "too fast" is defined at the end of src/program.stet. Both are written separately from the code that they judge. The proofs can't tell whether those rules suit real clay, and "heat work" in them is only what the controller counts (see "Limits"). Whatever they say will happen supposes that the power stays on and the elements stay as they are.

## What's only tested
- The proofs take the kiln's physics, the heat work of a minute and a program's target as given. Generated nights compare those with a plain kiln that shares no code with the real one.
- A piece's limit is proved, except that a damp piece under 5 mm is only proved to dry at no more than 375 / mm. That it's held to 75 is tested.
- Tests check that cooling segments make no difference to the heating, and the segment and the hold that a status gives for them.
- Tests check the reported length of a cut, setting elements and reporting weak ones.
- Tests check reading each request, doing what it names and writing its reply, with the limits and zones that it names. They also check that a status gives the number for `behind` and is sent at once.
- Tests check that whatever was confirmed or shown survives crashes and a failing disk.
- Tests check reading the real clock, and making up for one that's set back while the server runs.
- Tests check that the server plays the minutes that are due, by itself and before each command, that it plays just its downtime as a cut, and that a shutdown fails if it leaves minutes unsaved.

`stet prove` runs the proofs, and `stet test --scripts` runs the tests. AGENTS.md says where things are in the code.
