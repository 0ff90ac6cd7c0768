# Notes

## Rules that must always hold
1. A program that would heat any piece faster than its limit is refused, and so is one with a cooling segment that's faster than the load's `limit` and ends below 650 °C.
2. No piece is ever heated faster than its limit, even while the kiln recovers from a power cut.
3. No minute counts toward any hold, and no status says `holding`, unless the kiln has power and is at that hold's temperature. No hold is cut short to start the next heating segment, and a cooling hold is given up only when a zone is more than 15 °C below it.
4. A load is called matured only when every zone has had the program's heat work, and then the heating stops.
5. A power cut never erases heat work, and never repeats a completed segment or a minute of a hold. After one, the heating goes on only if the load can still be finished.
6. In a cooling segment with power, no zone falls faster than its rate, unless its element is too weak or is off to prevent overfiring.
7. No program is accepted whose cooling segments are forecast to overfire the load, at any temperature. Cooling never makes a zone hotter, brings its `work` to twice the target, or changes an outcome.
8. A zone that has been at risk of cracking is named in every status until the load is taken out.
9. The lid stays latched during a firing, and afterward until every zone is cool.
10. Only time changes a temperature, and a restart that takes no kiln time changes nothing.
11. A piece stays in the kiln until the whole load is taken out. A correction changes only the piece that it names, and never the number of pieces.
12. What the server has confirmed or shown is still true after a crash.
13. A status that's five real seconds overdue says so, and by how much. So does one that's out of date because saving failed.

## Other rules
These are the ones that neither SPEC.md nor README.md gives.

### Pieces
- A ramp that starts below 120 °C has the drying limit for its whole length, so a damp load needs a segment that ends at 120 °C or above before it can speed up. Cooling goes by `limit` at every temperature.
- A correction can be refused as `too_fast` only from `FIRE` until the heating ends, even during a cut. It's judged by every heating segment, including the finished ones, since a cut or a weak element can send a zone back through them. Once a zone has been to 800 °C, that leaves out all that's below 573 °C, from where nothing is reheated. The kiln neither slows nor stops for a refused correction, since a typing slip mustn't end a firing.

### Heating
- The room is at 20 °C. Heat work comes twice as fast for every 20 °C, and is counted from `FIRE` until the heating ends, through any power cut. A load that's taken out and fired again starts from none.
- The heating goes just as if the program stopped at its hottest segment. The load can mature before the final hold, or while the kiln is reheating. An uneven load is `matured` until a zone has twice its heat work, and `work` shows the spread.
- No zone is heated to more than 15 °C above the coldest, so a weak element slows the whole kiln.
- The kiln is at a heating hold's temperature even if it's hotter, so long as no zone is more than 15 °C short.
- A minute counts toward `stalled` if an element fell short and the coldest zone didn't rise. A load is `chilled` whatever made it cool.
- A forecast supposes that the elements stay as they are, and that the power is on from now. The controller always knows each element's strength.

### Cooling
- When the heating ends as anything but `stopped`, the first cooling segment begins at once, even during a cut. The firing runs until the last one ends.
- Each element keeps its zone from falling faster than the segment's rate or below its temperature, as far as it can. A zone that's already below is kept where it is, and the zones don't wait for each other.
- A minute counts toward a cooling hold if it has power and begins with every zone at that temperature or up to 15 °C below. After a minute with power, the segment ends if no zone is above its temperature, and either the hold is served or a zone is more than 15 °C below. At most one segment ends in a minute.
- A zone gains `work` for a minute in which its element slows its fall and leaves it above 650 °C. The element stays off if that would leave the zone with twice the target or more, so an overfired zone falls freely to 650 °C. A program that's forecast to need that is refused as `overfired`, but it's no reason to abandon a load after a cut.
- Of the reasons to refuse a program, `too_fast` comes first, then the heating's own outcome, then overfiring by cooling, and then `no_power`.
- A zone is at risk of cracking if, between `FIRE` and `OPEN`, it falls too fast in a minute that it begins above 200 °C and at or below 650 °C, whatever the cause.

### Power cuts
- `CUT` and `RESTORE` are a cut even in the same minute. A repeated `CUT` or `RESTORE` changes nothing. The lid and `STOP` work without power.
- A cut that begins during the heating is decided by the heating alone. One that begins during the cooling segments is decided as `cooling` even if they're stopped during it, and `state` says whether they go on.
- After a cut in the heating, each zone climbs back at the rate that the program gave for its temperature, without stopping for finished holds.

### Real time
- A command takes effect after every minute that had passed when it arrived. `STATUS` and `CHECK` go by the last minute that was saved, which is normally up to a real second behind.
- `behind` never appears at `--speed 0`, or in any reply but a status. A command that fails to save gives it only if a minute was due.
- If the real clock is set back while the server runs, the kiln's clock goes on from where it was, even while saves fail or hang. A step of any size costs at most one kiln minute plus two real seconds. If the clock is set forward, the kiln plays the extra time. It's read every second, and steps within the same second count as one.
- Downtime runs from the last minute that was saved, by the real clock and at the speed that the server had before. Part of a minute is carried over it, unless the speed changes. A restart in which a kiln minute ends is a cut of that minute, however brief it is. It's decided like any other cut, even when an element is weak just then, but doesn't end a cut that a caller began.
- A shutdown first saves the minutes that are due, and gives up if that hangs for five seconds. With no minute due, it exits with 0 whatever the disk does.
- A start that can't listen, or can't save, exits with 1. It isn't a restart, so the downtime goes on at the old speed.
- A load that an older version fired keeps the `held` that it saved, even if that counted reheating, and is watched for the risk of cracking only from its last saved minute.

### Connections
- A status is sent as soon as it's made, even in the middle of a batch. If that finds that the caller has hung up, the rest of the batch isn't run.
- An empty line is an `unknown_command`. A line that's cut off, or takes over 30 seconds to arrive, isn't run, and the connection is closed.
