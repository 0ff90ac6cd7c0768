# Notes

## Open questions
- **Who states a piece's limit?** The spec says "their stated limit", but has callers enter only the thickness. The server works a limit out from thickness and dampness, and a caller may state one too. The lower applies.
- **When can't a load be finished?** The spec doesn't say. Here it's when the clay has been to 800 °C and has since cooled below 573 °C, where reheating may crack it, or when the elements can't give every zone its heat work evenly and in time.
- **Are the numbers right for this art room?** The limits, the heat work curve and the kiln's power and losses are plausible, but weren't measured. A potter should check them before anyone copies them to a real kiln.
- **Should callers sign in?** The spec names no accounts and the kiln isn't real, so anyone who can connect may send any command, even a `STOP` that can't be undone.
- **Should a load that's fired again keep its heat work?** The spec says that an outage never erases it. But a load that a cut chilled at 87% starts from nothing once it's taken out and entered again, and gets the whole program. To carry it over, pieces would need names.
- **Should a restart be able to abandon a load?** It's decided like any cut, however short. So a restart while an element is too weak ends the firing for good, though without the restart the element could have been repaired in time. It could wait for a caller instead.
- **Is an uneven load `matured`?** Here it is until a zone has twice its heat work. With the bottom element at 60%, README.md's program is accepted and ends as `matured` with `work=167,167,100`. A lower limit would refuse or abandon more loads.
- **Is reheating part of the final hold?** Here it is, so after a long cut a status can say `state=holding` at 22 °C, and `final_hold=495/60`. It could say `ramping`, and count only the minutes at temperature.
- **Should a monitor be told when the kiln's clock can't be trusted?** While the disk is full, `STATUS` repeats the last saved minute with no warning. And if the real clock is set back while the server is down, the cut seems that much shorter, so a chilled load may be resumed.

## Rules that must always hold
1. A program that would heat any piece faster than its limit is refused.
2. No piece is ever heated faster than its limit, even while the kiln recovers from a power cut, and no hold is cut short to start the next segment.
3. A power cut never erases heat work, and never repeats a completed segment or a minute of a hold.
4. The lid stays latched during a firing, and afterward until every zone is cool.
5. A load is called matured only when every zone has had the program's heat work, and then the heating stops.
6. After a power cut, the firing goes on only if the load can still be finished.
7. What the server has confirmed or shown is still true after a crash.
8. Only time changes a temperature, and a piece stays in the kiln until the whole load is taken out.

## Other rules
- There's one kiln, which all callers share, in a room at 20 °C. It has no controlled cooling.
- Heat work comes twice as fast for every 20 °C. It's counted from `FIRE` until the firing ends, through any power cut, but not in the cooling afterward.
- The firing ends as `matured` once every zone has the program's heat work, even if that's before the final hold.
- It ends as `overfired` if a zone gets twice that, and as `chilled` if one zone has been to 800 °C and any is now below 573 °C, whatever the cause.
- It ends as `stalled` after twelve hours in all in which an element fell short and the coldest zone didn't rise.
- It ends as `abandoned` if, when the power returns, the forecast is anything but `matured`. `FIRE` is refused on the same forecast.
- A firing that has ended can't be resumed. Once the load is taken out, firing it again starts from no heat work.
- A ramp that starts below 120 °C has the drying limit for its whole length, so a damp load needs a segment that ends at 120 °C or above before it can speed up.
- No zone is heated to more than 15 °C above the coldest, so a weak element slows the whole kiln.
- A hold begins when one zone is at its temperature and the others are within 15 °C. Earlier holds count only the minutes that begin that way. The final hold, once begun, counts every minute with power, including reheating.
- After a cut, each zone climbs back at the rate that the program gave for its temperature, without stopping for finished holds.
- A forecast supposes that the elements stay as they are, and that the power is on from now. The controller always knows each element's strength.
- A command takes effect after every minute that had passed when it arrived. `STATUS` and `CHECK` go by the last minute that was saved, which is up to a real second behind, or more while the disk is full.
- Downtime runs from the last minute that was saved. A clean shutdown saves every minute first, if it can.
- Every restart is a power cut, however short, and is played at the speed that the server had before. It doesn't end a cut that a caller began. Part of a minute is carried over it, unless the speed changes.
- A start that can't listen, or can't save, exits with 1. It isn't a restart, so the downtime goes on at the old speed.
- If the real clock is set back, the kiln's clock goes on from where it was. If it's set forward, the kiln plays the extra time.
- An empty line is an `unknown_command`. A line that's cut off, or takes over 30 seconds to arrive, isn't run, and the connection is closed.
- A repeated `CUT` or `RESTORE` changes nothing. The lid and `STOP` work without power.
