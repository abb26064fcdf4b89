# Reviews

## 2027-01-07, at 05a85f1

### Bug: `s` refuses to replace the cards that it has just saved, for some names
**Input.** In an empty folder, start with no file named, in a terminal of 80 by 24.
1. For each of `山田　太郎`, `佐藤　花子` and `高橋　美咲`, press `p` and `n`, type the name, and press Enter.
   The space in each is the full-width one, U+3000, which a Japanese keyboard types.
2. Press `c` twice, and Shift-Up six times.
3. Press `v` and `s`. The screen says `Saved the cards in plan.txt.`
4. Press `s` again.

**Right answer.** `Saved the cards in plan.txt.` Nothing else has touched the file. The ticket says
"Each time, it saves the cards as they then are", and README.md says that `s` replaces earlier cards.

**What it did.** `Cards not saved: plan.txt holds something other than cards.` It says so after a
change to the plan too, and after a restart, so the crew's file stays out of date. After Esc, `u`, `v`
and `s`, plan.txt still has a ✗ for two cameras that no longer cross. On both cameras' cards, this row
also sticks out past the box:

    │ - ✗ Camera 1 + Camera 2 cross 山田　太郎–佐藤　花子, 佐藤　花子–高橋　 │

The same names with plain spaces work. The cards were refused for 10 of 100 random interviews with
names like these, and for none of 500 with English, Hindi, Arabic, Thai or emoji names. They were also
refused for very long names with em spaces (U+2003) or a soft hyphen (U+00AD).

### For the owner to decide
Each of these was seen. The first five are gaps that README.md, NOTES.md or the last closing note
names.
- **A note typed inside a card is lost.** Type `Call Ann before 9` over a blank row of kitchen.txt,
  keeping the box in line, and press `s`. The note is gone, with no warning.
- **Two plans can share one file of cards.** Save from `day.1` and then from `day.2`. day.txt has only
  the second's cards, while the first screen, if it's still open, goes on saying that they're saved.
- **A sliver of a shoulder turns ! into ✓.** Put Ann at (1.5, 1.5) facing 0°, a 3 m mirror at (2.5, 0)
  facing 180°, an 18 mm camera at (2.5, 3.8) facing 0°, and a 50 mm one at (3.5, 3.5). At 340° that
  one films her reflection, and the cut says that a mirror reverses her. At 339° the cut gets ✓, and
  the card gives the distance to her and not to the reflection, with `Ann also shows in Glass.`
- **A plan is lost if its folder and the terminal both go.** Open `shoots/k.json`, rename `shoots`,
  add two people and close the terminal. The screen said `Not saved`, and no file has them.
- **Cards can take the place of a plan that has no file yet.** With plan.json a dangling link to
  plan.txt, `v` and `s` write the cards there. The plan can't be saved after that, but is rescued.
- **The cards hide `Not saved`.** At 80 by 24 they cover that line, so if another program has replaced
  the plan's file, the screen shows only `Saved the cards in kitchen.txt.` The plan is still rescued.
- **A named pipe in place of the plan freezes the screen.** If the open plan's file is replaced by one,
  no key works, even `q`. That's unlikely to happen by accident.

### What else was tried, with no bug found
- Shots: 9,576 in random small rooms with mirrors and walls, mostly on a coarse grid so that things
  touch and line up. Subjects, order, gear and mirrors all matched a separate ray tracer.
- The cards' file: 25 odd plan names, and the name taken by a link, a loop, or cards that were cut
  short, doubled, read-only or given CR LF. Also a renamed folder, scrolled cards and tiny screens.
- The plan's file: cut short, empty, piped in, reached through a link, replaced while open, open in two
  runs, and with unknown fields or versions.
- Keys: pasting, removing everything and undoing it, redo, and shrinking the room. With 60 items, 50
  turns and a save of the cards took 0.6 s.
