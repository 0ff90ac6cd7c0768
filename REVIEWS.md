# Reviews

## 2027-01-07, after `CORRECT` (57a8762)
One bug was found in the program, and one piece of harmful advice in README.md.

### What was tried
- About 51,000 random requests and 650 kills gave just the replies of a separate kiln, written in Python for this review. They reached every state, outcome and decision, with programs at the edge of each temperature rule.
- Odd spacing, digits and bytes, cut-off and overlong lines, HTTP, pipelining, and eight callers at once during a kill. With 500 pieces and 32 segments, `FIRE`, `STATUS`, `RESTORE` and `ADVANCE 1000000` each took 15 ms or less.
- Data files that were cut short, damaged, removed, replaced in use or reached through a link, a second server, and a failing disk. Each was survived, refused or logged. Eight kilns that the first version saved all opened.
- A real clock that's set back, and a slow disk. These ran the unchanged `main` in `scenarios`, since the machine's clock can't be moved.

### Bugs
**1. Setting the real clock back by up to about a minute stops the kiln's clock for that long, with no warning.**
- Input: at `--speed 600`, send `PIECE 6 damp`, `FIRE 60:120:30 150:1120:0 60:1220:40`, `ADVANCE 600` and `CUT`. Wait 2 s, set the clock back 30 s, wait 28 s, and send `RESTORE`. In src/main.tests, that's `with_server_at(600, …)`, `fire_for(600)` and `move_clock(-30s)`.
- Right: `OK decision=abandoned`, with `outcome=chilled` and a `last_cut` of about 300. NOTES.md says "If the real clock is set back, the kiln's clock goes on from where it was". That's the answer with no step (`last_cut=303`), and with a step of two minutes or an hour (293).
- Seen: `OK decision=resumed`, with `minute=620 outcome=matured last_cut=17` and no `behind`. The minutes are never made up: at `--speed 60`, the 100 s after a step of 59 s played 42 minutes. The loss grows with the speed, so at the default it's about one kiln minute.

**2. README.md said that only `STOP` protects a piece whose correction is refused, but `STOP` can be what ruins it.** The sentence is corrected in the next commit.
- Input: `PIECE 6 dry`, `FIRE 150:1100:0 60:1220:20 9999:650:0 75:300:0`, `ADVANCE 500`. `CORRECT 1 20 dry` gives `ERR too_fast segment=1 limit=75`, though the kiln is in segment 2 and all that's left of the program suits the piece.
- Right: leave it. The correction is taken at minute 572, and the load ends `matured` with no `crack_risk`.
- Seen, on following the advice: `outcome=stopped work=9,9,9 crack_risk=top,middle,bottom`, since `STOP` skips the cooling segments. NOTES.md's first question likewise says that the piece is in danger until `STOP`.

### For the owner to decide
Each of these follows README.md or NOTES.md, but could hurt a user.
1. **A refused correction leaves a healthy status.** After `PIECE 6 dry`, `FIRE 150:1220:20` and `ADVANCE 10`, `CORRECT 1 60 damp` gives `ERR too_fast segment=1 limit=6`. The kiln goes on at 25 times that limit, and ends `matured` with no `crack_risk`. The ticket asked for the correction to be taken, so that the monitor doesn't describe the wrong load all night. This is NOTES.md's first question, and it's still open.
2. **A correction that's taken never says that harm is already done.** After `PIECE 6 dry`, `FIRE 250:573:0 60:1220:20` and `ADVANCE 400`, `CORRECT 1 6 damp` is `OK` and nothing warns, though the piece was dried at four times its limit. Nor does a load that's corrected to 20 mm after it has cooled freely get a `crack_risk`.
3. **A correction doesn't slow the cooling.** With `FIRE 60:1100:0 60:1220:20 9999:650:0 150:300:0`, a piece that's corrected to 20 mm at minute 100 gets a `crack_risk`, and no command can avert it short of stopping the firing that early. This is NOTES.md's second question.
4. **A `matured` load can really have had over twice its heat work,** since a free fall after the heating isn't counted. `PIECE 5 dry`, `ELEMENT bottom 71` and `FIRE 150:1000:0` end with `work=166,166,105 outcome=matured`. By the same curve, the fall brings that to 232, 241 and 154.
5. **A moment's restart counts as a cut.** It replaces `last_cut=200` with `last_cut=0`. If an element is at 0 just then, it abandons the load for good, though the element is mended in the same minute.
6. **A hung save hides a ruined load.** At `--speed 600`, 30 s into a cut and a 40 s save, the status had `minute=603 outcome=matured` and no `behind`. By then the load had chilled.
7. **Setting the clock back while the server is down hides the cut.** Five hours down near the peak, with the clock set back four, gave `last_cut=60 decision=resumed`. Five hours chills that load.
8. **Anyone who can connect can `STOP` a firing,** which can't be undone.

## 2027-01-07, a second look at the same code (14d5ada)
No new bug was found. The small step back of the real clock, above, is still unfixed and wasn't tried again.

### What was tried
All of it ran on the built program.
- **Upgrades and going back.** 180 kilns that three later versions saved (6adb09d, f9552a2 and 9fd5a9f), many of them mid-firing or mid-cut, went on just as they did in those versions, apart from the fields that a ticket changed. Those versions refused a corrected load that they couldn't read, and lost none of it.
- **Real time.** At `--speed 3600`, with four callers and 80 kills and shutdowns, the kiln's clock ended within a kiln minute of the real one, and no minute that had been shown was taken back. A shutdown that waited for half a line added nothing to the cut.
- **Long use.** Over 1,280,000 saved commands, the data stayed near 5 MB or less and the memory under 7 MB. The restart took 6 ms, and gave the same status.
- **Sound elements.** None of 9,184 single-segment programs within the limit was refused. In about 7,500 cuts of 1 to 2,000 minutes across eight programs, every load matured unless it had chilled, and both the forecast and the decision said so.
- **Callers.** Each command as a first line, a byte at a time. Batches from a caller that hangs up at once, or with a blank line in them. A flood of 200,000 polls, 200 monitors on the longest program, a full listener, and 15 real minutes of silence.
- **The data folder.** One that holds other people's files left them alone. Saves that failed for a while were caught up with.

### For the owner to decide
These are in addition to the eight above. Each could hurt a user, though the rules allow it. "The usual start" is `PIECE 6 damp` and `FIRE 60:120:30 150:1120:0 60:1220:40`.
1. **Restarting a server that can't save can ruin the load, where waiting wouldn't.** At `--speed 3600`, after the usual start and `ADVANCE 600`, saves were made to fail until the status had `power=on outcome=matured behind=300`. Mending the disk gave `outcome=matured work=100,100,100`. A clean shutdown and a start instead gave `outcome=chilled last_cut=310 decision=abandoned`, since the unsaved minutes became a cut. The shutdown exited with 0. Restarting is a natural answer to `behind`, and README.md doesn't warn against it.
2. **A cooling hold at 650 °C or below can overfire a low firing unseen.** After `PIECE 6 dry`, `CHECK 100:700:0 9999:651:1440` is `ERR cannot_finish outcome=overfired`. One degree lower, `FIRE 100:700:0 9999:650:1440` is taken, and ends with `work=100,100,100 outcome=matured`. By the same curve, that hold adds about 14 times the target. README.md's account of what heat work leaves out names only the free fall.
3. **A load is given up as `stalled` even when it's nearly done.** The usual start, `ADVANCE 300`, `ELEMENT top 60` and `ADVANCE 2236` end with `work=98,166,166 outcome=stalled`. The top zone was steady at 1135 °C, and about 20 minutes from maturing, after a firing of 42 hours. The status did forecast it, but no command extends the twelve hours.
4. **A piece whose line was refused can be fired unprotected, and can't be added afterward.** Sent together, `PIECE 6 dry`, `PIECE 60 Damp` and `FIRE 150:1220:20` give `OK`, `ERR bad_arguments` and `OK`. The thick piece is then dried at 25 times its limit, `PIECE 60 damp` is `ERR in_use`, and the load ends `matured` with no warning. Someone who pastes a list has to read every reply before sending `FIRE`.
5. **A server that's frozen, as on a sleeping laptop, counts as having power.** At `--speed 3600`, after the usual start and `ADVANCE 500`, the process was paused for six seconds. The first status afterward was 360 minutes old, with no `behind`. A second later the load was `matured`, with no `last_cut`. The same time with the server down would be a cut that chills it.
