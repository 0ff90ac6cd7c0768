# Notes

## Rules that must always hold
1. A program that would heat any piece faster than its limit is refused, and so is one with a cooling segment that's faster than the load's `limit` and ends below 650 °C.
2. No piece is ever heated faster than its limit, even while the kiln recovers from a power cut, and no hold is cut short to start the next heating segment. A cooling hold is given up only when a zone is more than 15 °C below it.
3. A power cut never erases heat work, and never repeats a completed segment or a minute of a hold.
4. The lid stays latched during a firing, and afterward until every zone is cool.
5. A load is called matured only when every zone has had the program's heat work, and then the heating stops.
6. After a power cut, the heating goes on only if the load can still be finished.
7. What the server has confirmed or shown is still true after a crash.
8. Only time changes a temperature, and a piece stays in the kiln until the whole load is taken out.
9. No minute counts toward any hold, and no status says `holding`, unless the kiln has power and is at that hold's temperature.
10. A status that's five real seconds overdue says so, and by how much. So does one that's out of date because saving failed.
11. A zone that has been at risk of cracking is named in every status until the load is taken out.
12. In a cooling segment with power, no zone falls faster than its rate, unless its element is too weak or is off to prevent overfiring.
13. Cooling never makes a zone hotter, brings its `work` to twice the target, or changes an outcome.
14. A correction changes only the piece that it names, and never the number of pieces. Once confirmed, it's still there after a crash.
15. No program is accepted whose cooling segments are forecast to overfire the load, at any temperature.
16. A restart that takes no kiln time changes nothing.

## Other rules
- There's one kiln, which all callers share, in a room at 20 °C.
- There's no sign-in. Anyone who can connect may send any command, even a `STOP` that can't be undone.
- A piece's limit is worked out from its thickness and dampness, and a caller may state one too. The lower applies.
- Until the heating ends, even during a cut, a correction is refused as `too_fast` if a heating segment that the kiln could still climb through is too fast for the piece. That includes the finished ones, since a cut or a weak element can send a zone back through them. Once a zone has been to 800 °C, it leaves out all that's below 573 °C, from where nothing is reheated. The kiln neither slows nor stops by itself, since a typing slip mustn't end a firing.
- A correction that only a cooling segment is too fast for is taken, and `crack_risk` warns.
- A correction is never refused before `FIRE` or once the heating has ended. It doesn't change the program, and the minutes before it are judged by the old details.
- The limits, the heat work curve and the kiln's power and losses stand as they are, though they weren't measured.
- Heat work comes twice as fast for every 20 °C. It's counted from `FIRE` until the heating ends, through any power cut. After that, a zone gains it only for a minute in which its element slows its fall and leaves it above 650 °C.
- The heating goes just as if the program stopped at its hottest segment. It ends as `matured` once every zone has the program's heat work, even if that's before the final hold. An uneven load is `matured` until a zone has twice that, and `work` shows the spread.
- It ends as `overfired` if a zone gets twice its heat work, and as `chilled` if one zone has been to 800 °C and any is now below 573 °C, whatever the cause, since reheating may crack the clay.
- It ends as `stalled` after twelve hours in all in which an element fell short and the coldest zone didn't rise.
- It ends as `abandoned` if, when the power returns, the forecast is anything but `matured`. `FIRE` is refused on the same forecast.
- When the heating ends as anything but `stopped`, the first cooling segment begins at once, even during a cut. The firing runs until the last one ends.
- In a cooling segment, each element keeps its zone from falling faster than the rate or below the segment's temperature, as far as it can. A zone that's already below is kept where it is, and the zones don't wait for each other.
- A minute counts toward a cooling hold if it has power and begins with every zone at that temperature or up to 15 °C below. After a minute with power, the segment ends if no zone is above its temperature, and either the hold is served or a zone is more than 15 °C below. At most one segment ends in a minute.
- An element stays off for any minute of cooling whose heat work would leave its zone with twice the target or more. So an overfired zone falls freely to 650 °C. `FIRE` is refused as `overfired` if it's forecast to need that, but it's no reason to abandon a load after a cut.
- `FIRE` and `CHECK` also refuse a program as `overfired` if a zone is forecast to reach twice its target, counting the minutes in which its element slows its fall and leaves it at 650 °C or below. Nothing else counts those minutes. As with any forecast of overfiring, `too_fast` and the heating's own outcome come first, and `no_power` after.
- A cut that begins during the cooling segments is decided as `cooling`, even if they're stopped during it, and `state` says whether they go on. One that begins during the heating is decided by the heating alone. `STOP` during them keeps the outcome.
- A zone is at risk of cracking if, between `FIRE` and `OPEN`, it falls faster than the load's `limit` in a minute that it begins above 200 °C and at or below 650 °C, whatever the cause. That refuses nothing. Cooling goes by `limit` at every temperature, and never by `drying_limit`.
- A load that an older version fired is watched for that risk only from the last minute that it saved.
- A firing that has ended can't be resumed. Once the load is taken out, firing it again starts from no heat work, since that's a new firing.
- A ramp that starts below 120 °C has the drying limit for its whole length, so a damp load needs a segment that ends at 120 °C or above before it can speed up.
- No zone is heated to more than 15 °C above the coldest, so a weak element slows the whole kiln.
- The kiln is at a heating hold's temperature when one zone has reached it and the others are no more than 15 °C short, even if it's hotter. Such a hold counts just the minutes with power that begin that way. Heat work alone ends the heating, so the final hold can end short, even while the kiln is reheating.
- `held` keeps the minutes that were already counted, even if an older version saved them and counted reheating.
- After a cut in the heating, each zone climbs back at the rate that the program gave for its temperature, without stopping for finished holds.
- A forecast supposes that the elements stay as they are, and that the power is on from now. The controller always knows each element's strength.
- A command takes effect after every minute that had passed when it arrived. `STATUS` and `CHECK` go by the last minute that was saved, which is up to a real second behind, or more while saves fail or hang, or just after the server was paused.
- A status gives `behind` whenever it leaves out a minute that has been due for five real seconds or more, whatever the cause. It gives it at once when the minutes that are due fail to save, whether for a tick of the clock or before a command. The ordinary wait for the next save doesn't give it, nor does a command that fails to save when no minute is due. It never appears at `--speed 0`, or in any reply but a status.
- A status is sent as soon as it's made, even in the middle of a batch. If that finds that the caller has hung up, the rest of the batch isn't run.
- A server that's paused, or whose machine sleeps, counts as having power.
- Downtime runs from the last minute that was saved, and the server trusts the real clock for its length. A shutdown first saves the minutes that are due. If that fails, or hangs for five seconds, it exits with 1 and says on standard error that they'll count as a power cut. With no minute due, it exits with 0 whatever the disk does.
- Downtime is played at the speed that the server had before. A restart in which a kiln minute ends is a cut of that minute, however brief it is, and is then decided like any other cut, even when an element is weak just then. It doesn't end a cut that a caller began. Part of a minute is carried over it, unless the speed changes.
- A start that can't listen, or can't save, exits with 1. It isn't a restart, so the downtime goes on at the old speed.
- If the real clock is set back while the server runs, the kiln's clock goes on from where it was, even while saves fail or hang. A step of any size costs at most one kiln minute plus two real seconds. If the clock is set forward, the kiln plays the extra time. It's read every second, and steps within the same second count as one.
- An empty line is an `unknown_command`. A line that's cut off, or takes over 30 seconds to arrive, isn't run, and the connection is closed.
- `CUT` and `RESTORE` are a cut even in the same minute. A repeated `CUT` or `RESTORE` changes nothing. The lid and `STOP` work without power.
