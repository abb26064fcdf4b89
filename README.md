# Interview Camera Plan

Sketch a room in the terminal, and place speakers, cameras, lamps, stands, mirrors and walls in it.
A strip shows each camera's view from left to right, with any equipment that a mirror gives away:

    ┌ Camera 1: 28 mm, 65° wide ─────────┐
    │C3               C1 L1              │    equipment
    │      █Ann→██          █Ben←██      │    people, and the way that they look
    └───────────────═══M1════────────────┘    the mirrors and walls behind them
     Ann →, Ben ←
     Gear: Camera 3, Camera 1 in Mirror 1, Lamp 1 in Mirror 1

Every two cameras get a verdict. They may be on opposite sides of the line between two speakers, or
else a mirror may reverse the way that a speaker looks, or the order of two speakers:

    ✗ Wide + Far cross Ann–Ben
    ! Wide + Side: a mirror reverses Ann, Ben
    ✓ Wide + Close cut together

There's a setup card to print for the room and for each camera.

## Running it

    stet build                                # writes tmp/main
    tmp/main                                  # opens plan.json, or starts it
    tmp/main examples/kitchen.json            # an interview with mistakes to mend
    tmp/main examples/kitchen.json --cards    # prints its cards, for a file or a printer

It's meant for a UTF-8 terminal of 80 by 24 or more. The plan is saved as it changes.

| Key | What it does |
|-|-|
| `p` `c` `l` `s` `m` `w` | Add a person, camera, lamp, stand, mirror or wall |
| Tab, Shift-Tab | Select |
| Arrows | Move 10 cm, or with Shift 50 cm |
| `,` `.` and `<` `>` | Turn 15°, and turn 1° |
| `f` | Face the next person, or the middle of the speakers |
| `+` `-` | Change a lens, or the length of a wall or a mirror |
| `n`, `t`, `x` | Name, switch between talking and silent, remove |
| `u`, `U` | Undo, redo |
| `r` | Change the room's size |
| PgUp, PgDn | Scroll the shots |
| `v` | View the cards. There, `p` prints them and quits |
| `?`, `q` | Help, quit |

## What's proved

- Nothing is listed as in direct view if its whole outline is behind one wall or mirror.
- No shot lists a subject twice, and subjects are in order of the middles of their places in the
  picture.
- Every person that a traced line of sight finds is listed. So is every piece of equipment, for each
  way that it was found: directly, or with the mirror.
- Every two cameras are judged, and a cut names exactly those pairs of speakers who would swap left
  and right between the two cameras' positions, whatever mirrors there are.
- A cut that crosses no line names exactly the speakers whom a mirror reverses, going by the order,
  the mirrors and the gazes that its two shots list. If there are any, it's flagged. Working out
  which way someone looks is only tested.

## What's only tested

That the traced lines find everything in view, and find it in the right place, that reflections go
the right way, and that several walls together hide what none hides alone. These are compared with a
separate model of bouncing light, in thousands of random rooms. Something that shows for less than
about 1/10,000 of the picture's width may be missed.

The verdicts' marks, words and order are compared with a model in random rooms that are full of
mirrors.

Turning items into outlines, gazes, warnings, the screen, undo, the cards and saving are tested with
examples and generated inputs. A plan's file is checked when it's read, and arithmetic is checked
for overflow as it runs.
