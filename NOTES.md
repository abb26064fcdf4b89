# Notes

## Open questions
- **Does a camera that shows neither speaker still cross their line?** SPEC.md speaks only of sides,
  so it's flagged wherever it points. With three or more speakers, every two of them have a line. A
  person can be marked as silent, and then has none.
- **Does a person hide the lamp behind them?** A sketch has no heights, and a lamp usually shows
  over a head. So only walls and mirrors hide things, and both reach from floor to ceiling.
- **Is a person who shows only in a mirror a subject?** Yes, and the mirror is named. A person who
  shows both ways is listed once, where they're seen directly.

## Rules that must always hold
1. Nothing that's wholly behind a wall is in a camera's direct view.
2. Equipment that a camera sees is reported. If it's seen through one reflection, so is the mirror
   that's responsible.
3. A shot lists everyone in it once each, from left to right.
4. Two cameras are flagged exactly when they're on opposite sides of the line between two speakers.
   Shots that are said to cut together never swap two speakers' sides.
5. A setup card says what the screen says, and puts each thing where the sketch has it.
6. The crew's plan is never lost silently, and a file that isn't that plan is never overwritten.

## Other rules
- A camera that's exactly on the speakers' line cuts with both sides. The line goes on past both of
  them, and two speakers on one spot have none.
- A person is 44 cm across, a camera or a lamp 30 cm, and a stand 16 cm. Any part in frame counts.
- Left to right goes by the middle of what shows. Ties keep the order in which people were added.
- Someone who shows only in several mirrors is listed in the one that's furthest to the left.
- Cameras are equipment too, and a camera can see itself in a mirror.
- A mirror reflects on the side that it faces, and its back is opaque. One that's put exactly on a
  wall hangs on that side. A second reflection isn't followed.
- Things may overlap, so that they can be moved past each other. A shot warns if its camera, or
  something in it, pokes through an inner wall or a mirror, or if one person covers another's middle.
- A room is a rectangle with sides from 1 m to 50 m, which is what exact tracing has room for. It
  can't shrink past the middle of something that's in it. Lenses are 8 to 400 mm, on full frame.
- No two things have the same name.
- The file is JSON, in millimeters and degrees. It's saved within about half a second of a change,
  and on the way out. If that fails, or another program has changed the file, the screen says so,
  and at the end the plan is printed and the exit code is 1.
- `--cards` refuses a file that's missing.
