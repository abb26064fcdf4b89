// What each key does while the crew is arranging the room.
import extra/term_ui as ui
import extra/tui
import ./app { App }
import ./editor { Change }
import ./plan { Optics }

// In millimeters.
const small_step = 100
const large_step = 500

pub const reminders = [
  "add: p person  c camera  l lamp  s stand  m mirror  w wall      ? help  q quit",
  "Tab select  ←↑↓→ move  , . turn  f face  + - lens  n name  u undo  v cards",
]

pub const help = [
  ("p c l s m w", "Add a person, camera, lamp, stand, mirror or wall"),
  ("Tab", "Select the next thing, or with Shift the one before"),
  ("Arrows", "Move it 10 cm, or with Shift 50 cm"),
  (", .", "Turn it 15° left or right"),
  ("< >", "Turn it 1° left or right"),
  ("f", "Face the next person, or the middle of the speakers"),
  ("+ -", "Make a lens, a wall or a mirror longer or shorter"),
  ("b", "Change a camera's body: full frame, Super 35 or MFT"),
  ("t", "Switch a person between talking and silent"),
  ("n", "Name it"),
  ("x Delete", "Remove it"),
  ("u U", "Undo or redo"),
  ("r", "Change the room's size"),
  ("PgUp PgDn", "Scroll the shots"),
  ("v", "View the setup cards. There, s saves and p prints them"),
  ("q", "Quit"),
]

const changes: List<(Char, Change)> = [
  ('p', :add(:speaker)),
  ('c', :add(:camera(Optics { lens: 35 }))),
  ('l', :add(:lamp)),
  ('s', :add(:stand)),
  ('m', :add(:mirror(1000))),
  ('w', :add(:wall(1600))),
  (',', :alter(:turn(-15))),
  ('.', :alter(:turn(15))),
  ('<', :alter(:turn(-1))),
  ('>', :alter(:turn(1))),
  ('f', :alter(:face_next)),
  ('+', :alter(:lengthen)),
  ('=', :alter(:lengthen)),
  ('-', :alter(:shorten)),
  ('b', :alter(:next_sensor)),
  ('t', :alter(:toggle_speaking)),
  ('x', :remove),
]

pub fn handle(edit state: App) {
  for (key, change) in changes {
    if ui.is_pressed(:char(key)) { state.apply(change) }
  }

  if arrow() is some((east, south)) { state.apply(:alter(:move(east, south))) }
  if ui.is_pressed(:delete) { state.apply(:remove) }
  if ui.is_pressed(:tab) { state.select_next(1) }
  if ui.is_pressed(:tab, mods: :shift) { state.select_next(-1) }
  if ui.is_pressed(:char('u')) { state.undo() }
  if ui.is_pressed(:char('U')) { state.redo() }
  if ui.is_pressed(:char('n')) { state.start_naming() }
  if ui.is_pressed(:char('r')) { state.mode = :sizing_room }
  if ui.is_pressed(:char('v')) { state.show_cards() }
  if ui.is_pressed(:char('?')) { state.mode = :reading_help }
  if ui.is_pressed(:char('q')) { ui.quit() }
}

// Returns the step to the east and to the south, if an arrow key was pressed.
pub fn arrow() -> (Int, Int)? {
  for (mods, step) in [(tui.Mods.plain, small_step), (tui.Mods.shift, large_step)] {
    if ui.is_pressed(:left, mods) { return (-step, 0) }
    if ui.is_pressed(:right, mods) { return (step, 0) }
    if ui.is_pressed(:up, mods) { return (0, -step) }
    if ui.is_pressed(:down, mods) { return (0, step) }
  }

  none
}
