// The screen. This runs several times for each key, so it changes the state only in handlers.
import extra/term_ui as ui
import extra/tui { Style }
import ./app { App }
import ./keys
import ./looks
import ./review { Review }
import ./shots { Shot }
import ./sizes
import ./sketch
import ./strip
import ./wording

pub fn show(edit state: App) {
  ui.intercept_keys(event => {
    state.notice.clear()
    is_save_key = state.mode is :reading_cards(_) and event is :key(:char('s'), :plain)
    state.cards_save = state.cards_save.after_key(is_save_key)
    false
  })

  ui.row(height: :fill, () => {
    ui.column(width: :percent(55), () => {
      room_panel(state)
      cuts_panel(state.review)
    })

    shot_list(state.review, state.editor.selected)
  })

  if not state.save_problem.is_empty() { ui.text(state.save_problem, looks.alarm) }
  status_line(state)
  for line in keys.reminders { ui.label(line, style: looks.muted) }

  match state.mode {
    :arranging => keys.handle(edit state)
    :naming => name_dialog(edit state)
    :sizing_room => room_dialog(edit state)
    :reading_cards(lines) => cards_dialog(edit state, lines)
    :reading_help => help_dialog(edit state)
  }
}

fn room_panel(state: App) {
  layout = state.editor.layout
  ui.panel("Room {wording.room_size(layout.room)}", width: :fill, height: :fill, () => {
    ui.canvas((edit frame) => sketch.draw(edit frame, state.review, state.editor.selected))
  })
}

fn cuts_panel(found: Review) {
  flagged = found.cuts.count(cut => cut.is_flagged())
  title = if flagged == 0 {
    "Cuts"
  } else {
    "Cuts: {flagged} of {found.cuts.size} won't cut together"
  }

  ui.panel(title, height: :percent(25), () => {
    if found.cuts.is_empty() { ui.label("It takes two cameras to cut.", style: looks.muted) }
    ui.with_size((_, rows) => {
      // One more than fits makes the panel end in an ellipsis.
      for cut in found.cuts.first_items(rows + 1) {
        style = if cut.is_flagged() { looks.alarm } else { Style { color: :green } }
        ui.text(wording.verdict(found.layout.items, cut), style)
      }
    })
  })
}

fn shot_list(found: Review, selected: Size?) {
  if found.shots.is_empty() {
    return ui.panel("Shots", width: :fill, () => ui.text("Press c to add a camera.", looks.muted))
  }

  ui.scroll_list("shots", found.shots.size, takes_focus: false, index => {
    shot = found.shots[index]
    shot_entry(found, shot, is_selected: selected == shot.camera)
  })

  current = found.shots.find_where(shot => selected == shot.camera)
  if ui.has_changed("selected shot", if current is some(index) { "{index}" } else { "" })
      and current is some(index) {
    ui.scroll_to("shots", index)
  }
}

fn shot_entry(found: Review, shot: Shot, is_selected: Bool) {
  items = found.layout.items
  ui.canvas(
    height: :fixed(strip.height),
    (edit frame) => strip.draw(edit frame, items, shot, is_selected),
  )

  subjects = shot.subjects.map(seen => {
    size = sizes.measure(items, shot, seen).size()
    "{wording.name_as_seen(items, seen.glimpse())} {shot.gaze(items, seen).mark} {size.mark}"
  })

  ui.column(padding: (1, 0), () => {
    ui.text(if subjects.is_empty() { "Nobody is in the shot." } else { subjects.join(", ") })
    if not shot.equipment.is_empty() {
      gear = shot.equipment.map(seen => wording.name_as_seen(items, seen.glimpse()))
      ui.text("Gear: {gear.join(", ")}", Style { color: :yellow })
    }

    for warning in found.warnings_for(shot) { ui.text(warning, looks.alarm) }
  })
}

fn status_line(state: App) {
  if not state.notice.is_empty() { return ui.label(state.notice, style: looks.alarm) }

  item = state.editor.selected_item()
    else return ui.label("The room is empty. Type p p c c for two speakers and two cameras.")

  ui.label("{wording.title(item)} · {wording.mark(item)}", style: Style { bold: true })
}

fn name_dialog(edit state: App) {
  item = state.editor.selected_item() else panic("naming starts only with a selection")
  ui.dialog("name", "A new name for {item.name}", () => {
    if ui.text_input("name", edit state.typed_name) { state.finish_naming() }
    ui.label("Enter to keep it, Esc to cancel", style: looks.muted)
    if ui.is_pressed(:escape) { state.mode = :arranging }
  })
}

fn room_dialog(edit state: App) {
  ui.dialog("room", "Room {wording.room_size(state.editor.layout.room)}", () => {
    ui.label("← → move the east wall, ↑ ↓ the south wall")
    ui.label("Enter when it's right", style: looks.muted)
    if keys.arrow() is some((wider, deeper)) { state.apply(:resize_room(wider, deeper)) }
    if is_dismissed('r') { state.mode = :arranging }
  })
}

fn help_dialog(edit state: App) {
  ui.dialog("help", "Keys (Esc to go back)", width: :fixed(72), () => {
    ui.scroll("keys", height: :fixed(keys.help.size), () => {
      for (key, meaning) in keys.help { ui.label("{key.pad_end(13)}{meaning}") }
    })

    if is_dismissed('?') { state.mode = :arranging }
  })
}

// `s` is handled in `show`, which hears every key.
fn cards_dialog(edit state: App, lines: [Text]) {
  title = "Setup cards (↑ ↓ scroll, s save, p print and quit, Esc back)"
  ui.dialog("cards", title, width: :fixed(80), height: :fill, () => {
    ui.scroll_list("lines", lines.size, index => ui.label(lines[index]))
    if state.cards_save.message() is some(message) {
      style = if state.cards_save is :saved(_) { Style { color: :green } } else { looks.alarm }
      ui.text(message, style)
    }

    if ui.is_pressed(:char('p')) {
      state.wants_cards_printed = true
      ui.quit()
    }

    if is_dismissed('v') { state.mode = :arranging }
  })
}

fn is_dismissed(opening_key: Char) -> Bool {
  closers: [tui.Key; 4] = [:escape, :enter, :char('q'), :char(opening_key)]
  closers.any(key => ui.is_pressed(key))
}
