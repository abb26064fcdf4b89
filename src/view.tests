import ./plan { Plan }
import ./sets {
  camera, interview, item, kitchen, mirrored_portrait, portrait, shoulder_and_reflection,
  side_and_mirror, side_by_side,
}

// Returns the text on the screen after these keys are typed.
fn screen_after(typed: Str, layout: Plan = Plan.new(), size: (Int, Int) = (80, 24)) -> Text {
  var state = App.new(layout), session = ui.Session.new(size)
  session.send_keys(typed, uses_alt: false)
  session.render((edit provider) => with ui.View = edit provider { show(edit state) }).text()
}

const up = "\x1b[A"
const down = "\x1b[B"
const left = "\x1b[D"
const right = "\x1b[C"
const shift_right = "\x1b[1;2C"
const shift_left = "\x1b[1;2D"
const shift_up = "\x1b[1;2A"
const shift_tab = "\x1b[Z"
const delete = "\x1b[3~"

test "an empty room says how to start" { expect screen_after("").contains("Type p p c c") }

test "a camera is moved, turned and given a lens" {
  screen = screen_after("c{up}{shift_right}..,>+")
  expect screen.contains("Camera 1: 40 mm, 48° wide · 1.50 m east, 3.40 m south · facing NE 54°")
}

test "b changes a camera's sensor, in its strip and on the status line" {
  (typed, lens) = each(("c", "35 mm, 54°"), ("cb", "35 mm S35, 38°"), ("cbb", "35 mm MFT, 29°"))
  expect screen_after(typed).count("Camera 1: {lens} wide") == 2
  expect screen_after("pb").contains("Only a camera has a sensor.")
}

test "each arrow moves a thing its own way" {
  (key, place) = each(
    (up, "0.50 m east, 2.40"),
    (down, "0.50 m east, 2.60"),
    (left, "0.40 m east, 2.50"),
    (right, "0.60 m east, 2.50"),
  )
  expect screen_after("l{key}").contains("Lamp 1: lamp · {place} m south")
}

test "Tab goes round everything" {
  expect screen_after("plw\t").contains("Person 1: speaker")
  expect screen_after("plw{shift_tab}").contains("Lamp 1: lamp")
}

test "letters in a name aren't commands, and a name that's taken is refused" {
  expect screen_after("pnJacques\r").contains("Jacques: speaker")
  expect screen_after("pnJacques\x1bt").contains("Person 1: silent")
  screen = screen_after("ppnPerson 1\r")
  expect screen.contains("has that name") and screen.contains("A new name for Person 2")
}

test "a refusal shows until the next key" {
  expect screen_after("l+").contains("Only a lens")
  expect screen_after("l+\t").contains("Lamp 1: lamp")
  expect screen_after(each("n", "x", "f", "b")).contains("Add something first.")
}

test "a removal can be undone and redone" {
  expect screen_after("mxu").contains("Mirror 1: 1.00 m mirror")
  expect screen_after("mxuU").contains("The room is empty")
}

test "the room is resized with the arrows" {
  expect screen_after("r{right}{up}\r").contains("Room 5.10 m × 3.90 m")
}

test "a room can't shrink below 1 m or past what's in it, and a refusal is no step of undo" {
  narrowest = "r{shift_left.repeat(8)}"
  expect screen_after(narrowest).contains("Room 1.00 m × 4.00 m")
  expect screen_after("{narrowest}{left}").contains("A room's sides are from 1 m to 50 m.")
  expect screen_after("{narrowest}{left}\ru").contains("Room 1.50 m × 4.00 m")

  screen = screen_after("r{shift_up}", kitchen())
  expect screen.contains("Something would be left outside the room. Move it first.")
  expect screen.contains("Room 5.00 m × 4.00 m")
}

test "= lengthens a lens and Delete removes, and refused keys between them change nothing" {
  (typed, status) = each(
    ("c=", "Camera 1: 40 mm, 48° wide"),
    ("c=t", "Only a person can speak."),
    ("c=tU", "There's nothing to redo."),
    ("c=tU{delete}", "The room is empty."),
    ("c=tU{delete}u", "Camera 1: 40 mm, 48° wide"),
  )
  expect screen_after(typed).lines()[21].starts_with(status)
}

test "f faces a silent person too, but makes no stop between them and a speaker" {
  (presses, heading) = each((0, "NE 38°"), (1, "NE 51°"), (2, "N 14°"), (3, "NE 51°"))
  expect screen_after("pptc{"f".repeat(presses)}").contains("· facing {heading}")
}

test "the help opens and closes" {
  expect screen_after("?").contains("Turn it 1°") and not screen_after("??").contains("Turn it 1°")
}

test "the whole help fits on the smallest screen" {
  screen = screen_after("?")
  expect screen.contains("b            Change a camera's body")
  expect keys.help.all(((_, meaning)) => screen.contains(meaning))
}

test "each shot lists its subjects and its equipment, and the cuts are judged" {
  screen = screen_after("", kitchen(), (160, 40))
  expect screen.contains("Ann → WS, Ben ← WS")
  expect screen.contains("Gear: Camera 3, Camera 1 in Mirror 1, Lamp 1 in Mirror 1")
  expect screen.contains("✓ Camera 1 + Camera 2 cut together")
  expect screen.contains("✗ Camera 1 + Camera 3 cross Ann–Ben")
  expect screen.contains("2 of 3 won't cut together")
}

test "each subject's size follows their gaze, and changes with the lens and the sensor" {
  layout = portrait([item("A", camera(85), 2500, 3000)])
  (typed, size) =
    each(("", "CU"), ("++", "ECU"), ("--", "MCU"), ("------", "WS"), ("------bb", "MS"))
  expect screen_after("\t{typed}", layout).contains(" Ann • {size}")
  expect screen_after("", mirrored_portrait()).count(" Ann in Glass → MS") == 2
}

test "a flag comes when a camera is moved over the line, and goes when that's undone" {
  expect screen_after("ppcc{up.repeat(20)}").contains("✓ Camera 1 + Camera 2")
  expect screen_after("ppcc{up.repeat(21)}").contains("✗ Camera 1 + Camera 2")
  expect screen_after("ppcc{up.repeat(21)}u").contains("✓ Camera 1 + Camera 2")
}

test "a reversal goes when the mirror is removed, and comes back when that's undone" {
  layout = interview(side_and_mirror())
  reversal = "! Wide + Side: a mirror reverses Ann, Ben"
  expect screen_after("", layout).contains(reversal)
  expect screen_after("{shift_tab}x", layout).contains("✓ Wide + Side cut together")
  expect screen_after("{shift_tab}xu", layout).contains(reversal)
}

test "a jump cut is counted, and goes once a smaller sensor is enough to change the size" {
  jump = "! A + B: a jump cut on Ann (10°)"
  (typed, lens, verdict) = each(
    ("", "50 mm, 40°", jump),
    ("b", "50 mm S35, 27°", jump),
    ("bb", "50 mm MFT, 20°", "✓ A + B cut together"),
    ("bbu", "50 mm S35, 27°", jump),
  )
  screen = screen_after("{shift_tab}{typed}", side_by_side())
  expect screen.contains("┌ B: {lens} wide") and screen.contains(verdict)
  expect screen.contains("1 of 1 won't cut together") == (verdict == jump)
}

test "the screen warns of someone who also shows in a mirror" {
  expect screen_after("", shoulder_and_reflection(80)).count("Ann also shows in Glass.") == 1
}

test "every shot warns of a mirror that's turned into its wall, until it's clear" {
  (typed, count) =
    each(("", 0), (".", 3), (".{down}", 3), (".{down}{down}", 0), ("<", 0), ("<<", 3))
  screen = screen_after("\t".repeat(7) + typed, kitchen(), (160, 40))
  expect screen.count("Mirror 1 pokes through a wall.") == count and screen.count("pokes") == count
}

test "a tighter lens keeps the warning that one person is in front of another" {
  (typed, lens) = each(("", 100), ("+", 135), ("++", 200))
  screen = screen_after(typed, sets.over_shoulder(100, 357))
  expect screen.contains("┌ Close: {lens} mm") and screen.contains("Ben is in front of Ann.")
}

test "crossed lines are listed before reversals, and both are counted" {
  layout = interview(side_and_mirror() + [item("Far", camera(35), 500, 700, 107)])
  lines = screen_after("", layout).lines().map(line => "{line}")
  top = lines.find_where(line => line.contains("Cuts")) else panic("the cuts are shown")
  expect lines[top].contains("3 of 3 won't cut together")
  expect lines[top + 1].contains("✗ Wide + Far cross Ann–Ben")
  expect lines[top + 2].contains("✗ Side + Far cross Ann–Ben")
  expect lines[top + 3].contains("! Wide + Side: a mirror reverses Ann, Ben")
}

test "if the cuts don't all fit, the flagged ones come first and are all counted" {
  screen = screen_after("ppcccc{up.repeat(30)}")

  // Camera 4 crosses the line to each of the others, and Cameras 1 and 3 jump.
  expect screen.contains("4 of 6 won't cut together")
    and screen.contains("✗")
    and not screen.contains("✓")
  expect screen.lines()[19].contains("…")
}

test "the shots scroll to the selected camera, or by the page" {
  expect screen_after("cccccccc").contains("┌ Camera 8")
  expect screen_after("cccccccc\t").contains("┌ Camera 1")
  expect not screen_after("cccccccc\t\x1b[6~").contains("┌ Camera 1")
}

test "the cards can be read to their end, and closed" {
  expect screen_after("v", kitchen()).contains("Room, 5.00 m × 4.00 m")
  expect screen_after("v\x1b[F", kitchen()).contains("- ✗ Camera 2 + Camera 3 cross Ann–Ben")
  expect not screen_after("vv", kitchen()).contains("Setup cards")
}

test "the cards' title and the help mention the key that saves them" {
  expect screen_after("v").contains("Setup cards (↑ ↓ scroll, s save, p print and quit, Esc back)")
  expect screen_after("?").contains("There, s saves")
}

test "no keys crash it, on a screen of any size" (picks: [u8; 30], columns: u8, rows: u8) {
  choices = "p c l s m w , > f + - b t n x u U r v ? \t \r {up} {shift_right}"
  pool = choices.split(' ').list()
  _ = screen_after(
    picks.map(pick => pool[pick % pool.size]).join(""),
    size: (columns % 100, rows % 30),
  )
}
