# Notes

## Open questions
- **Who states a piece's limit?** The spec says "their stated limit", but has callers enter only the thickness. The server works a limit out from thickness and dampness, and a caller may state one too. The lower applies.
- **When can't a load be finished?** The spec doesn't say. Here it's when the clay has been to 800 °C and has since cooled below 573 °C, where reheating may crack it, or when the elements can't give every zone its heat work evenly and in time.
- **Are the numbers right for this art room?** The limits, the heat work curve and the kiln's power and losses are plausible, but weren't measured. A potter should check them before anyone copies them to a real kiln.
- **Should callers sign in?** The spec names no accounts and the kiln isn't real, so anyone who can connect may send any command.

## Rules that must always hold
1. A program that would heat any piece faster than its limit is refused.
2. No piece is ever heated faster than its limit, even while the kiln recovers from a power cut.
3. A power cut never erases heat work, and never repeats a completed segment or a minute of a hold.
4. The lid stays latched during a firing, and afterward until every zone is cool.
5. A load is called matured only when every zone has had the program's heat work, and then the heating stops.
6. After a power cut, the firing goes on only if the load can still be finished.
7. What the server has confirmed or shown is still true after a crash.
