# Notes

## Open questions
- Does rule 17 cover the reflection of someone who's also in direct view? For now it doesn't. They're
  listed and judged by the direct view alone, so a covered reflection gets only `Ann also shows in
  Glass.`, even if the direct view is a sliver of a shoulder.

## Rules that must always hold
1. Nothing that's wholly behind a wall is in a camera's direct view.
2. Equipment that a camera sees is reported. If it's seen through one reflection, so is the mirror
   that's responsible.
3. A shot lists everyone in it once each, from left to right.
4. Two cameras get ✗ exactly when they're on opposite sides of the line between two speakers,
   whatever mirrors there are. So shots that are said to cut together are never taken from places
   that swap two speakers' sides.
5. Two shots are never said to cut together if a mirror reverses a speaker between them. A speaker
   whom both shots list is reversed if either of these is so:
   - They look left in one and right in the other, and at least one of the two listings is in a
     mirror. Looking into the lens, or being seen from behind, is neither left nor right.
   - Both shots list another speaker too, the two come in opposite orders, and at least one of the
     four listings is in a mirror.
6. A setup card says what the screen says, and puts each thing where the sketch has it.
7. The crew's plan is never lost silently, and a file that isn't that plan is never overwritten. The
   one exception is that saving the cards replaces cards, as rule 16 allows.
8. Two shots never get ✓ if they list a speaker as looking left in one and right in the other.
9. Rescuing a plan never overwrites or changes any file that's already there.
10. A person who shows both directly and in a mirror is listed once, and the mirror is named in a
    warning.
11. Two shots never get ✓ if they're a jump cut on a speaker. That's so if all of these are:
    - Both list the speaker in direct view, or both in the same mirror.
    - The cameras are less than 30° apart, as seen from the middle of the speaker, or of the
      reflection.
    - The larger of the speaker's two rounded widths is less than one and a half times the smaller.
12. A smaller sensor shows just what a longer lens would: 50 mm on Super 35 lists the same people,
    sizes and equipment as 75 mm on full frame.
13. Every plan that opened before cameras had sensors still opens, with its cameras full frame.
14. When the screen says that the cards were saved, the file that it names holds all the cards of the
    plan as it stands.
15. A mirror that's partly inside a wall is never left without a warning.
16. Unless the crew confirms it, `s` replaces nothing but this plan's own unedited cards. It always
    recognizes those, whatever the names.
17. A person whose middle is in the picture, and is covered by another person, always gets the warning.

## Other rules
- Two cameras get one verdict: ✗ if they cross a line, or else ! if a mirror reverses anyone,
  anyone's gaze flips or there's a jump cut, or else ✓. Verdicts are listed in that order, and the
  count over the screen's cuts is of ✗ and ! together.
- A speaker's gaze flips if both shots list them in direct view, looking left in one and right in the
  other. A change of order in direct view isn't reported by itself.
- A ! names those whom a mirror reverses, then those whose gaze flips, and then those with a jump
  cut, each in the order in which they were added. A speaker is named once, in the first part that
  applies. A jump cut's angle is rounded down. A ✗ names none of these.
- A subject's distance is the true one from the camera's middle to theirs, directly or by way of the
  mirror's glass, to the nearest centimeter, halves up.
- A subject's width is their distance as the card prints it, in whole centimeters, times the sensor's
  width, divided by the lens. It's rounded to the nearest centimeter, halves up, and that figure
  decides the size. Someone on the camera's own spot is 0.00 m across, so they make no jump cut.
- A new camera is full frame. `b` keeps the lens, `+` and `-` keep the sensor, and each `b` is one
  step of undo. In an empty room, `b` says "Add something first.", as the other keys do.
- A camera's own card gives its sensor's full name. The room's card and the screen say S35 or MFT,
  and nothing for full frame.
- Every two speakers have a line, and a camera crosses it wherever it points. A silent person has no
  line, is never reversed, has no gaze to flip, and makes no jump cut.
- Only walls and mirrors hide things, and both reach from floor to ceiling.
- A camera that stands on an outer wall sees only into the room. The rest of its picture is that wall.
  One that's exactly on an inner wall sees both sides, and its shot warns that it pokes through.
- Someone who shows only in a mirror is a subject, and the mirror is named. Someone who shows both
  ways is listed once, where they're seen directly. Talking or silent, they get one warning, which
  names their mirrors in the order in which those were added. These warnings follow the others, in
  the subjects' order.
- A camera that's exactly on the speakers' line cuts with both sides. The line goes on past both of
  them, and two speakers on one spot have none.
- A person is 44 cm across, a camera or a lamp 30 cm, and a stand 16 cm. Each is an octagon, measured
  from corner to corner. Any part in frame counts.
- Left to right goes by the middle of what shows. Ties keep the order in which people were added.
- Someone who shows only in several mirrors is listed in the one that's furthest to the left.
- Someone looks left or right if they face 3° or more off the camera's line of sight to them. Someone
  on the camera's own spot is seen from behind.
- Cameras are equipment too, and a camera can see itself in a mirror.
- A mirror reflects on the side that it faces, and its back is opaque. One that's put exactly on a
  wall hangs on that side, since its glass is 1 cm in front of its place. A second reflection
  isn't followed.
- If any of a mirror's glass is beyond an outer wall or crosses an inner one, by however little, every
  shot warns that it pokes through a wall. That's once for each such mirror, in the order in which
  they were added, before the other warnings. Passing through the joint of two walls counts, and so
  does facing out of the room from an outer wall. Touching a wall or hanging flat on it doesn't. The
  mirror isn't moved, and its buried part reflects nothing.
- Things may overlap, so that they can be moved past each other. A shot warns if its camera, or
  something in it, pokes through an inner wall or a mirror, or if one person covers another's middle.
  That includes someone in a mirror, on either leg of the way, and the foremost person is named.
- Where someone's own middle is in the picture, the line of sight to it decides who covers them. Where
  the frame, a wall or a mirror's edge cuts it off, the middle of what shows decides. Of two people
  whose middles are equally far away, to the millimeter, neither is in front.
- A room is a rectangle with sides from 1 m to 50 m, which is what exact tracing has room for. It
  can't shrink past the middle of something that's in it. Lenses are 8 to 400 mm, on any sensor.
- No two things have the same name. A new name is also refused if it shows as nothing, or differs
  from another only in spacing, invisible characters or how an accent was typed. A file that already
  has such names still opens.
- The file is JSON, in millimeters and degrees. It's saved within about half a second of a change,
  and on the way out. If that fails, or another program has changed or removed the file, the screen
  says so, and at the end the plan is rescued and printed. That's so even if the plan hasn't changed
  since. The exit code is then 1, unless a signal ended the run.
- Every row of a card is 72 columns wide, whatever the names. A soft hyphen counts as one column.
- `--cards` refuses a file that's missing.
- The cards' file is named for the plan, with `.txt` in place of its ending, which starts at the last
  dot in the file's own name unless that dot comes first. A name with no ending gets `.txt` added.
- The cards aren't saved if that's the plan's own name, as for `kitchen.txt`, even before the plan is
  first written. Nor are they if the name is taken by anything but cards or a link to cards, such as
  notes, another plan or an empty file. Cards are known by their boxes, so a note that's outside a
  box, or pushes its side out of line, makes the file something other than cards.
- When `s` is pressed again to replace other cards, the file counts as unchanged if it has the same
  bytes. A paste counts as another key, and a resize doesn't.
- What became of a save of the cards shows under them until the next key. The file isn't watched
  meanwhile. A failure isn't tried again and doesn't change the exit code, and a save is no step of
  undo.
