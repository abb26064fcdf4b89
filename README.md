# Interview Camera Plan

This program helps a documentary crew plan an interview before they walk into the room. You sketch
the room in a terminal, and place speakers, cameras, lamps, stands, mirrors and walls in it. It shows
what each camera sees, including equipment that a mirror gives away, and tells you which shots will
cut together. Then it makes a setup card for the room, and one for each camera.

## Running it

You need Stet to build it, and a UTF-8 terminal of 80 by 24 or more.

    stet build                   # writes tmp/main
    tmp/main                     # opens plan.json, or starts with an empty room
    tmp/main day.json            # does the same with day.json
    tmp/main day.json --cards    # prints that plan's cards, without opening the screen

## An example: mending the kitchen

The kitchen example is an interview with two mistakes. A plan is saved as it changes, so open a copy:

    stet build
    cp examples/kitchen.json tmp/kitchen.json
    tmp/main tmp/kitchen.json

The sketch is on the left, with the cuts below it. Camera 3 is on the far side of the line between
Ann and Ben, so they would swap sides whenever you cut to it:

    ✗ Camera 1 + Camera 3 cross Ann–Ben
    ✗ Camera 2 + Camera 3 cross Ann–Ben
    ✓ Camera 1 + Camera 2 cut together

On the right, a strip shows each camera's view from left to right. Camera 1 sees itself and a lamp
in the mirror:

    ┌ Camera 1: 28 mm, 65° wide ──────┐
    │C3             C1░L1             │    equipment
    │      █Ann→█         █Ben←█      │    people, and the way that they look
    └──────────────═══M1═══───────────┘    the mirrors and walls behind them
     Ann → WS, Ben ← WS
     Gear: Camera 3, Camera 1 in
     Mirror 1, Lamp 1 in Mirror 1
     Ben also shows in Mirror 1.

1. Press Tab twice to select Camera 3. Press Shift-Down four times and Shift-Right once, which
   brings it over the line. Press `f` three times to turn it to Ben. All three cuts now get ✓.
2. Press Tab five times to select Mirror 1, and `x` to take it down. Now no shot has any gear in it,
   or any warning.
3. Press `v` to see the cards, and `s` to save them. The screen says
   `Saved the cards in tmp/kitchen.txt.`
4. Press `q` to close the cards, and `q` again to quit.

The file tmp/kitchen.txt is now ready to print, and `tmp/main tmp/kitchen.json --cards` prints the
same text. Its last card is this one:

    ┌──────────────────────────────────────────────────────────────────────┐
    │ Camera 3                                                             │
    ├──────────────────────────────────────────────────────────────────────┤
    │ Place  1.00 m east, 2.70 m south of the north-west corner            │
    │ Aim    NE 61°                                                        │
    │ Lens   85 mm, 24° wide on full frame                                 │
    │                                                                      │
    │ Subjects, left to right                                              │
    │ - Ben, 2.51 m away, looks left, medium close-up (1.06 m across)      │
    │                                                                      │
    │ Equipment in the shot                                                │
    │   None                                                               │
    │                                                                      │
    │ Cuts (✗ crosses the speakers' line, ! reverses or jumps)             │
    │ - ✓ Camera 1 + Camera 3 cut together                                 │
    │ - ✓ Camera 2 + Camera 3 cut together                                 │
    └──────────────────────────────────────────────────────────────────────┘

## Keys

| Key | What it does |
|-|-|
| `p` `c` `l` `s` `m` `w` | Add a person, camera, lamp, stand, mirror or wall |
| Tab, Shift-Tab | Select |
| Arrows | Move 10 cm, or with Shift 50 cm |
| `,` `.` and `<` `>` | Turn 15°, and turn 1° |
| `f` | Face the next person, or the middle of the speakers |
| `+` `-` | Change a lens, or the length of a wall or a mirror |
| `b` | Change a camera's body: full frame, Super 35 or Micro Four Thirds |
| `n`, `t`, `x` | Name, switch between talking and silent, remove |
| `u`, `U` | Undo, redo |
| `r` | Change the room's size |
| PgUp, PgDn | Scroll the shots |
| `v` | View the cards. There, `s` saves them to a text file, and `p` prints them and quits |
| `?`, `q` | Help, quit |

## What it tells you

NOTES.md has the finer points of these rules.

**Shot sizes.** A camera's sensor is full frame (36 mm wide), Super 35 (24 mm) or Micro Four Thirds
(18 mm). The sensor and the lens set the angle of view, and each subject's shot size. The size goes
by the picture's width where the subject is, which for a reflection is measured by way of the mirror.

| Width | Card | Screen |
|-|-|-|
| under 0.60 m | extreme close-up | ECU |
| from 0.60 m | close-up | CU |
| from 1.00 m | medium close-up | MCU |
| from 1.50 m | medium shot | MS |
| from 2.50 m | wide shot | WS |

**Cuts.** Every two cameras get one verdict, and the verdicts are listed in this order.
- They get ✗ if they're on opposite sides of the line between two speakers.
- Otherwise they get ! if a mirror reverses the way that a speaker looks, or the order of two
  speakers. They also get it if a speaker who faces between them looks left in one shot and right in
  the other, or if it's a jump cut. In a jump cut, both show a speaker directly, or in the same
  mirror, from less than 30° apart, and the larger width is less than one and a half times the
  smaller.
- Otherwise they get ✓.

Here is one of each kind:

    ✗ Wide + Far cross Ann–Ben
    ! Wide + Side: a mirror reverses Ann, Ben
    ! Left + Right: the gaze flips for Ann
    ! Left + Near: a jump cut on Ann (18°), Ben (15°)
    ✓ Wide + Close cut together

**Warnings.** A shot can have four kinds.
- `Mirror 1 pokes through a wall.` A mirror that's turned where it hangs sinks into its wall, and the
  buried part reflects nothing. Every shot says so until you move it clear.
- `Ben is in front of Ann.` He covers her middle.
- `Lamp 1 pokes through Wall 1.` Part of it is on each side, so the wall may not hide it.
- `Ann also shows in Mirror 1.` She's in the picture both directly and as a reflection.

## Saving

**The plan** is saved as it changes, and the screen says `Not saved` while that fails. If it still
can't be saved when the program ends, even by a closed terminal, it's printed, and rescued to a new
file such as plan.json.unsaved-1, which opens like any plan. That takes the lowest number whose name
is free, and the last message names it.

**The cards** are saved when you press `s` while they're on the screen. They go to a text file beside
the plan, such as kitchen.txt for kitchen.json. They're saved at once if that name is free, or if the
file holds exactly what this run last saved there, the cards of the plan as it was opened, or the
plan's cards now.

A file can't tell whose cards it holds. So any other cards are left alone, whether they're another
plan's, have a note typed in them, or are this plan's from further back. The screen then says
`Cards not saved: kitchen.txt has other cards. Press s again to replace them.` If the very next key
is `s`, and the file hasn't changed meanwhile, it's replaced. Otherwise the next `s` starts over. A
file that isn't cards, or is the plan, is refused however often you press, and the screen says why.

## Limits

- The plan has no heights, so shot sizes go by width alone.
- Someone who's in direct view is listed and judged by that view alone, even if it's a sliver of a
  shoulder, since a plan can't say which image you mean to film. The shot warns that they also show
  in the mirror, but their covered reflection gets no "in front of" warning. If you mean to film the
  reflection, don't rely on the verdict.
- Names that start alike, such as Interviewer and Interviewee, can share a label on the sketch and
  in the strip. The text under the strip has them in full.
- At 80 by 24, the cards cover the plan's `Not saved` line.
- Ctrl-Z right after a change leaves it unsaved until the program resumes or ends.
- If a rescue can't be written either, as on a full disk, the last message says so, and the print is
  the only copy. So if the terminal has gone too, the plan is lost.
- There's no last save or rescue after SIGKILL, or if a frozen terminal holds the program up for 5 s
  after a signal.
- A plan from before there were sensors opens with its cameras full frame. Once it's changed and
  saved, a build from before then refuses it.

## What's proved

The proofs are about the shots and cuts that the program works out, and about saving. That the screen
and the cards show all that was worked out, in the right words, is only tested. `stet prove` checks
the proofs, and `stet test --scripts` runs the tests.

**Along one line of sight.** These are exact, and `src/light.stet` says what seeing means.
- A line finds just those things whose outline it reaches before it touches any wall or mirror,
  however many there are. From an outer wall, it finds nothing unless it points into the room. A
  camera is left out of its own direct view.
- It's reflected exactly when it ends on the front of a mirror, with no wall or mirror nearer, and
  that's the mirror that's named. It leaves the glass where it hit it, at the same angle, and finds
  just what's in view from there.
- Every item of the plan has a shape, and each shape stands for the item that it was made from.

**In a shot.** Every camera has exactly one. Its picture is cut into pieces that leave no gap, and
one line is traced for each.
- Every person that a traced line finds is listed. So is every piece of equipment, for each way that
  it was found: directly, or with the mirror. Nothing else is listed.
- Nothing is listed as in direct view if its whole outline is behind a wall or a mirror, or behind
  several together. But an inner wall hides nothing from a camera that stands exactly on it.
- No subject is listed twice, or in a mirror if they were also found directly. Subjects go from left
  to right, by the middle of what shows of each.
- A person counts as showing in a mirror exactly when a traced line found them in it. The warning
  that names the mirror is only tested.
- A smaller sensor aims its lines just as the longer lens would on full frame, such as 75 mm for 50 mm
  on Super 35, and gives the same width at any distance. That their whole cards agree is only tested.
- The distance to someone in direct view is the true one, to the nearest centimeter, halves up.
- The picture's width at a subject is their distance times the sensor's width, divided by the lens, to
  the nearest centimeter, halves up.

**In the list of cuts.**
- Every two cameras are judged exactly once, and the list is in order of the verdicts.
- A cut names exactly those pairs of speakers who would swap left and right between the two cameras'
  positions, whatever mirrors there are. It's marked ✗ exactly if there are any.
- A cut that crosses no line names exactly the speakers whom a mirror reverses, whose gaze flips, or
  on whom it's a jump cut, going by what its two shots list. It's marked ! if there are any, and
  else ✓.
- Two shots never get ✓ if they're a jump cut on a speaker, going by the angle and the widths that the
  program measures. Measuring the angle, and a distance by way of a mirror, is only tested.
- Two shots never get ✓ if they list a speaker as looking left in one and right in the other.
- The shots and the cuts are always those of the plan as it now stands.

**In a save.** A changed plan counts as saved only once it has been written. With nothing new to
write, a save succeeds only if it has read the file and found it unchanged.

**In a rescue.** One is tried exactly when the save on the way out fails. It succeeds only once the
plan has been written to the new file.

**In a save of the cards.** They count as saved only once a text made from the plan as it stands has
been written, under the name that's given to the screen. A file is replaced only if it holds what
this run last saved, the cards of the plan as it was opened or as it stands, or else text that looks
like cards and is just what was confirmed.

**In any write.** The program only makes a file whose name is free, or replaces one that still holds
what it expects. For the plan, that's what this run last read or wrote there. For the cards, it's a
text that the rule above allows. Stet's library checks that just before it writes, so a change that
another program makes in that instant can be lost.

## What's only tested

The proofs stop where floating point begins. From there on, the program is compared with a model of
bouncing light, which starts from the plan and calls none of the program's geometry. Its random rooms
are from 1 m to 50 m, with lenses from 8 mm to 400 mm on every sensor. The tests check these things:
- Each shape has the right size and place, and a mirror faces the right way.
- Each line is aimed at its piece of the picture, and one line a piece is enough to find everything
  in view. Something that shows for less than about 1/10,000 of the picture's width may be missed.
- The program has the right answer for which way someone looks, how far away they are by way of a
  mirror, and how many degrees apart they see two cameras.
- Each sensor has the right width, and each shot size the right name.
- Ties and equipment are in order, and the right one of several mirrors is chosen.
- The right person is said to be in front of another, directly or in a mirror, going by whether the
  other's own middle is in the picture.
- Just the mirrors that poke through a wall are named, and every shot names them first.
- The verdicts have the right words, and their order is ✗, !, ✓.

In the same rooms, the printed cards are read back. Their subjects, sizes, gear, warnings, cuts and
marks are compared with the text on the screen, and their marks with the plan and the sketch.
With random names from many scripts, every row has to fit its box, and lose no letter.

For a save of the cards, it's only tested that the text has every card, and is what `--cards` prints.
The same goes for always replacing the plan's own cards, taking nothing else for cards, confirming
only by a second `s` in a row, and remembering the plan as it was opened. The choice of the name,
which is never the plan's, and showing the message until the next key, are only tested too.

The other warnings, the strip, the keys, undo and names that look alike are tested with examples and
generated inputs. So is the rest of saving: when it happens, that it goes to the right file, which
name a rescue takes, that every way out saves the latest plan, and that the plan reads back, as does
one from before there were sensors. A plan's file is checked when it's read, and arithmetic is
checked for overflow as it runs. The proofs are about work that finishes, so that nothing crashes is
only tested.
