# Notes

## Rules that must always hold
1. Nothing that's wholly behind a wall is in a camera's direct view.
2. Equipment that a camera sees is reported. If it's seen through one reflection, so is the mirror
   that's responsible.
3. A shot lists everyone in it once each, from left to right. If someone shows both directly and in
   a mirror, a warning names the mirror.
4. A person whose middle is in the picture, and is covered by another person, always gets the "in
   front of" warning. Someone who's in direct view is judged by that view alone, so their covered
   reflection gets none.
5. A mirror that's partly inside a wall is never left without a warning.
6. A smaller sensor shows just what a longer lens would: 50 mm on Super 35 lists the same people,
   sizes and equipment as 75 mm on full frame.
7. Two cameras get ✗ exactly when they're on opposite sides of the line between two speakers,
   whatever mirrors there are.
8. Two shots that both list a speaker never get ✓ if any of these is so:
   - The speaker looks left in one and right in the other. Looking into the lens, or being seen from
     behind, is neither left nor right.
   - Both list another speaker too, the two come in opposite orders, and at least one of the four
     listings is in a mirror.
   - It's a jump cut. That is, both list the speaker in direct view, or both in the same mirror. The
     cameras are less than 30° apart, as seen from the middle of the speaker or of the reflection.
     And the larger of the two rounded widths is less than one and a half times the smaller.
9. A setup card says what the screen says, and puts each thing where the sketch has it. When the
   screen says that the cards were saved, the file that it names holds all the cards of the plan as
   it stands.
10. The crew's plan is never lost silently, and one from before cameras had sensors still opens.
11. The program overwrites only the plan's own file, this plan's own unedited cards, and other cards
    that the crew has confirmed. It always recognizes the plan's own cards, whatever the names. A
    rescue never overwrites or changes any file.

## Other rules

### The plan
- A room is a rectangle with sides from 1 m to 50 m, which is what exact tracing has room for. It
  can't shrink past the middle of something that's in it. Lenses are from 8 mm to 400 mm.
- A person is 44 cm across, a camera or a lamp 30 cm, and a stand 16 cm. Each is an octagon, measured
  from corner to corner. Things may overlap, so that they can be moved past each other.
- A new camera is full frame. Its lens and its sensor change independently, and each change is one
  step of undo.
- No two things have the same name. A new name is also refused if it shows as nothing, or differs
  from another only in spacing, invisible characters or how an accent was typed. A file that already
  has such names still opens.

### Shots
- Only walls and mirrors hide things, and both reach from floor to ceiling. Any part in frame counts.
- A camera that stands on an outer wall sees only into the room. The rest of its picture is that wall.
  One that's exactly on an inner wall sees both sides.
- A mirror reflects on the side that it faces, and its back is opaque. One that's put exactly on a
  wall hangs on that side, since its glass is 1 cm in front of its place. A second reflection
  isn't followed.
- Cameras are equipment too, and a camera can see itself in a mirror.
- Someone who shows only in a mirror is a subject, and the mirror is named. If they show in several,
  it's the one that's furthest to the left.
- Left to right goes by the middle of what shows. Ties keep the order in which people were added.
- Someone looks left or right if they face 3° or more off the camera's line of sight to them. Someone
  on the camera's own spot is seen from behind.
- A subject's distance is the true one from the camera's middle to theirs, directly or by way of the
  mirror's glass, to the nearest centimeter, halves up. Their width is worked out from that rounded
  distance and rounded in the same way, and that figure decides the size.

### Warnings
A shot's warnings come in this order.
1. **A mirror pokes through a wall,** if any of its glass is beyond an outer wall or crosses an inner
   one, by however little. Passing through the joint of two walls counts, and so does facing out of
   the room from an outer wall. Touching a wall or hanging flat on it doesn't. Each such mirror is
   named once, in the order in which they were added.
2. **One person is in front of another,** and the foremost is named. Someone who's listed in a mirror
   can be covered on either leg of the way. The line of sight to their own middle decides, but where
   the frame, a wall or a mirror's edge cuts that off, the middle of what shows does. Of two people
   whose middles are equally far away, to the millimeter, neither is in front.
3. **The camera, or something in its shot, pokes through an inner wall or a mirror.**
4. **Someone in direct view also shows in a mirror.** Talking or silent, each gets one warning, in the
   subjects' order. It names their mirrors in the order in which those were added.

### Cuts
- Every two speakers have a line, which goes on past both of them, unless they're on one spot. A
  camera crosses it wherever it points, and one that's exactly on it cuts with both sides.
- A silent person has no line, is never reversed, has no gaze to flip, and makes no jump cut. Nor
  does a speaker on the camera's own spot make a jump cut, since they're 0.00 m across.
- Opposite gazes are a flip if both shots list the speaker in direct view, and otherwise a mirror
  reverses them. Opposite orders are reported only as rule 8 has it, as a mirror reversing both.
- A ! names those whom a mirror reverses, then those whose gaze flips, and then those with a jump
  cut, each in the order in which they were added. A speaker is named once, in the first part that
  applies. A jump cut's angle is rounded down. A ✗ names only the lines that are crossed.
- The count over the screen's cuts is of ✗ and ! together.

### The cards
- Every row of a card is 72 columns wide, whatever the names. A soft hyphen counts as one column.
- A camera's own card gives its sensor's full name. The room's card and the screen say S35 or MFT,
  and nothing for full frame.
- `--cards` refuses a plan's file that's missing.

### Files
- The plan's file is JSON, in millimeters and degrees. It's saved within about half a second of a
  change, and on the way out. It counts as not saved if another program has changed or removed the
  file, even if the plan hasn't changed since. A run that ends with its plan not saved exits with 1,
  unless a signal ended it.
- The cards' file is named for the plan, with `.txt` in place of its ending, which starts at the last
  dot in the file's own name unless that dot comes first. A name with no ending gets `.txt` added.
- The cards never take the plan's own name, as they would for `kitchen.txt`, even before the plan is
  first written.
- Cards are known by their boxes, and a link to cards counts as cards. An empty file doesn't, and nor
  do cards with a note that's outside a box, or pushes its side out of line.
- Between two presses of `s`, the file counts as unchanged if it has the same bytes. A paste counts as
  another key, and a resize doesn't.
- What became of a save of the cards shows under them until the next key, and the file isn't watched
  meanwhile. A save is no step of undo. Unlike a save of the plan, one that fails isn't tried again,
  and doesn't change the exit code.
