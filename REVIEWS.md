# Reviews

## 2027-01-07, at 05a85f1

### Bug: `s` refuses to replace the cards that it has just saved, for some names
**Input.** In an empty folder, start with no file named, in a terminal of 80 by 24.
1. For each of `山田　太郎`, `佐藤　花子` and `高橋　美咲`, press `p` and `n`, type the name, and press Enter.
   The space in each is the full-width one, U+3000, which a Japanese keyboard types.
2. Press `c` twice, and Shift-Up six times.
3. Press `v` and `s`. The screen says `Saved the cards in plan.txt.`
4. Press `s` again.

**Right answer.** `Saved the cards in plan.txt.` Nothing else has touched the file. The ticket says
"Each time, it saves the cards as they then are", and README.md says that `s` replaces earlier cards.

**What it did.** `Cards not saved: plan.txt holds something other than cards.` It says so after a
change to the plan too, and after a restart, so the crew's file stays out of date. After Esc, `u`, `v`
and `s`, plan.txt still has a ✗ for two cameras that no longer cross. On both cameras' cards, this row
also sticks out past the box:

    │ - ✗ Camera 1 + Camera 2 cross 山田　太郎–佐藤　花子, 佐藤　花子–高橋　 │

The same names with plain spaces work. The cards were refused for 10 of 100 random interviews with
names like these, and for none of 500 with English, Hindi, Arabic, Thai or emoji names. They were also
refused for very long names with em spaces (U+2003) or a soft hyphen (U+00AD).

### For the owner to decide
Each of these was seen. The first five are gaps that README.md, NOTES.md or the last closing note
names.
- **A note typed inside a card is lost.** Type `Call Ann before 9` over a blank row of kitchen.txt,
  keeping the box in line, and press `s`. The note is gone, with no warning.
- **Two plans can share one file of cards.** Save from `day.1` and then from `day.2`. day.txt has only
  the second's cards, while the first screen, if it's still open, goes on saying that they're saved.
- **A sliver of a shoulder turns ! into ✓.** Put Ann at (1.5, 1.5) facing 0°, a 3 m mirror at (2.5, 0)
  facing 180°, an 18 mm camera at (2.5, 3.8) facing 0°, and a 50 mm one at (3.5, 3.5). At 340° that
  one films her reflection, and the cut says that a mirror reverses her. At 339° the cut gets ✓, and
  the card gives the distance to her and not to the reflection, with `Ann also shows in Glass.`
- **A plan is lost if its folder and the terminal both go.** Open `shoots/k.json`, rename `shoots`,
  add two people and close the terminal. The screen said `Not saved`, and no file has them.
- **Cards can take the place of a plan that has no file yet.** With plan.json a dangling link to
  plan.txt, `v` and `s` write the cards there. The plan can't be saved after that, but is rescued.
- **The cards hide `Not saved`.** At 80 by 24 they cover that line, so if another program has replaced
  the plan's file, the screen shows only `Saved the cards in kitchen.txt.` The plan is still rescued.
- **A named pipe in place of the plan freezes the screen.** If the open plan's file is replaced by one,
  no key works, even `q`. That's unlikely to happen by accident.

### What else was tried, with no bug found
- Shots: 9,576 in random small rooms with mirrors and walls, mostly on a coarse grid so that things
  touch and line up. Subjects, order, gear and mirrors all matched a separate ray tracer.
- The cards' file: 25 odd plan names, and the name taken by a link, a loop, or cards that were cut
  short, doubled, read-only or given CR LF. Also a renamed folder, scrolled cards and tiny screens.
- The plan's file: cut short, empty, piped in, reached through a link, replaced while open, open in two
  runs, and with unknown fields or versions.
- Keys: pasting, removing everything and undoing it, redo, and shrinking the room. With 60 items, 50
  turns and a save of the cards took 0.6 s.

## 2027-01-07, second review, at 3727641

The code is the same as in the first review, so its bug is still open. Places are in meters, east and
then south.

### Bug: in a tight shot, one person covers another's middle with no warning
**Input.** In the 5 m by 4 m room, put a full-frame 100 mm camera at (2.5, 3.1) facing 357°, the
speaker Ann at (2.5, 1.5) facing 180°, and the speaker Ben at (2.7, 2.3) facing 0°. That's Ann over
Ben's shoulder, and the shot warns `Ben is in front of Ann.` Select the camera and press `+`, for
135 mm.

**Right answer.** The same warning. NOTES.md says that a shot warns "if one person covers another's
middle". Nobody has moved, and the line from the camera to Ann's middle still goes through Ben. Her
middle is 70% of the way across the picture, and he covers everything from 60% to the right edge.

**What it did.** The warning goes, from the screen and from the card. The card says `Ann, 1.60 m away,
looks into the lens, extreme close-up (0.43 m across)`, lists Ben after her, and has no "Watch out". So
the tighter lens seems to have mended the shot. At 358° the warning is back.

It's rare. In random rooms, 3 of 579 people with their middle in frame and covered got no warning, and
each was partly cut off, by the frame or by a wall.

### For the owner to decide
Each of these was seen, and none is clearly against the rules as they're written.
- **A mirror that's turned on an outer wall sinks into it, with no warning.** The buried part reflects
  nothing, so gear goes unreported. In the kitchen example, turn Mirror 1 to 178°. Camera 1 doesn't
  list Camera 2. But a real mirror at that angle has to stand 1 cm further out, and with that in the
  file it lists `Camera 2 in Mirror 1`. After one `.`, nearly half of the mirror is in the wall, and
  the card still calls it a 1.00 m mirror.
- **About one distance in 25 is rounded the wrong way,** always up, and by 1 cm. That can decide a
  close case. Put the speaker Ann at (2.5, 1.0) facing 180°, a 35 mm camera at (1.8, 2.9) facing 20°,
  and a 70 mm one at (2.5, 3.7) facing 0°. She's 2.0248 m from the first, its card says 2.03 m, and the
  cut gets ✓. At 2.02 m it would be a jump cut. The rules go by the card's distance, and don't say how
  that's rounded.
- **Ctrl-Z right after a change leaves it unsaved while the program is suspended.** `--cards` then
  prints the plan as it was before. It's saved after `fg`, `kill` or closing the terminal.
- **Names that start alike get the same label.** `Interviewer` and `Interviewee` are both `Interview…`
  on the sketch, and both `I` in the strip at 80 by 24. The text under the strip has them in full.

### What else was tried, with no bug found
- Verdicts: 36,000 cuts and 24,044 subjects in 6,000 random rooms, against a separate model written
  from NOTES.md. Starting from each card's list and distances, every gaze, width, size and verdict
  matched, with its names and angles.
- The screen: 300 runs of 240 random keys, in rooms from 1 m to 50 m, while the terminal was resized.
  None crashed, and in each, `s`, `p` and `--cards` gave the same cards. Also paging through shots that
  are taller than the screen, and the help, name and room dialogs at 80 by 24.
- Ways out: Ctrl-C on the sketch and in the name, room and cards dialogs, SIGTERM, SIGHUP, SIGINT and
  SIGQUIT, each right after a change. All saved it. It also saves while a key is repeated, and a write
  that's refused as too large leaves the old file whole.
- A plan made by the build from before sensors opens with the same shots, and that build refuses it
  once it's changed.
- Names: 4,000 plans with long mixes of scripts, marks and odd spaces. `--cards` never crashed or
  dropped a letter.
- Size: with six cameras and four mirrors, ten turns and a save of the cards took 0.15 s with 30
  speakers, 1.9 s with 100 and 15 s with 200.
