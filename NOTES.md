# Notes

## Open questions
- **Does a camera that shows neither speaker still cross their line?** SPEC.md speaks only of sides,
  so it's flagged wherever it points. With three or more speakers, every two of them have a line. A
  person can be marked as silent, and then has none.
- **Does a person hide the lamp behind them?** A sketch has no heights, and a lamp usually shows
  over a head. So only walls and mirrors hide things, and both reach from floor to ceiling.
- **Is a person who shows only in a mirror a subject?** Yes, and the mirror is named. A person who
  shows both ways is listed once, where they're seen directly.

## Rules that must always hold
1. Nothing that's wholly behind a wall is in a camera's direct view.
2. Equipment that a camera sees is reported. If it's seen through one reflection, so is the mirror
   that's responsible.
3. A shot lists everyone in it once each, from left to right.
4. Two cameras are flagged exactly when they're on opposite sides of the line between two speakers.
   Shots that are said to cut together never swap two speakers' sides.
5. A setup card says what the screen says, and puts each thing where the sketch has it.
6. The crew's plan is never lost silently, and a file that isn't that plan is never overwritten.
