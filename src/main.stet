// camplan [FILE] [--cards]
//
// Plans an interview's cameras on a sketch of the room, which is saved in FILE as it changes.
import cli
import file_changes { Snapshot }
import io
import screen_io { ScreenIo }
import system { Setting, Stdout }
import terminal
import extra/term_ui as ui
import ./app { App }
import ./cards
import ./cards_file { CardsFile }
import ./plan { Plan }
import ./plan_file { PlanFile }
import ./review { Review }
import ./view

// Plans an interview's cameras, and keeps the plan in FILE, or else in plan.json.
data Options {
  file: cli.File?,
  cards: Bool,  // print the setup cards, without opening the screen
}

Options is cli.Cli { file as "FILE" }

// The limits in package.stet can't name a file beside FILE, so this is what keeps others safe.
claim never uses files except [
  io.stat,
  file_changes.snapshot,
  Snapshot.replace_if_unchanged,
  io.save_new,
]

// How long the program has to finish after a signal such as SIGTERM.
const time_to_stop = 5s
const save_interval = 500ms

type State { app: App, file: PlanFile, cards: CardsFile }

// This runs even if the plan hasn't changed, since its file may have. Planning goes on after a
// failure, and the save is tried again.
fn autosave(path: Path, edit state: State) {
  if ui.every("save", save_interval) {
    state.app.save_problem.clear()
    state.file.save(path, state.app.editor.layout) catch e {
      state.app.save_problem = "Not saved: {e}"
    }
  }
}

// This follows the view in the same pass, so the save is over before the next key is handled.
fn save_cards_if_asked(plan_name: Setting, edit file: CardsFile, edit state: App) {
  // A request is always answered, and with "saved" only once the current plan's cards are written.
  claim state.cards_save is not :asked(_)
  claim if old state.cards_save is :asked(_) {
    (state.cards_save is :saved(_)) == (CardsFile.save returned _)
  }

  claim if old state.cards_save is :asked(_) and state.cards_save is :saved(shown) {
    any CardsFile.save(_, _, found, _) returned name {
      name == shown and found.layout == state.editor.layout
    }
  }

  state.cards_save.carry_out(edit file, plan_name, state.review)
}

// Takes over the terminal, runs the view until it ends, and then puts the terminal back.
fn run_on_screen(plan_name: Setting, edit state: State) -> ui.Ending {
  (ending, received) = terminal.full_screen(time_to_stop, screen => with ScreenIo = screen.io() {
    options = ui.Options { uses_mouse: false, uses_alt: false }
    ui.run(edit state, options, (edit draft, edit provider) => with ui.View = edit provider {
      view.show(edit draft.app)
      save_cards_if_asked(plan_name, edit draft.cards, edit draft.app)
      autosave("{plan_name}", edit draft)
    })
  })

  // If a signal stopped the program, it exits by that signal once main has returned.
  if received is some(signal) { Signals.exit_with_signal(signal) }
  ending
}

fn edit_plan(plan_name: Setting, take file: PlanFile) -> u8 {
  opened = App.new(file.saved)
  var state = State { cards: CardsFile.new(opened.review), app: opened, file }
  code = exit_code(run_on_screen(plan_name, edit state)) catch e {
    io.report(1, "camplan: can't use the terminal: {e}")
  }

  if state.app.wants_cards_printed { Stdout.write(cards.printout(state.app.review)) }

  // The work is saved however it ended, even if the terminal has gone.
  if save_or_rescue("{plan_name}", edit state.file, state.app.editor.layout) { code } else { 1 }
}

// Returns whether the plan is in its own file. If it isn't, this has said where it is.
fn save_or_rescue(path: Path, edit file: PlanFile, layout: Plan) -> Bool {
  claim result == (PlanFile.save returned _)
  claim (plan_file.rescue called) == not result
  claim before plan_file.rescue(_, rescued) { rescued == layout }

  file.save(path, layout) catch problem {
    // The new file comes first, since printing can stall on a terminal that nobody is reading.
    outcome: LogLine = "It's also in {plan_file.rescue(path, layout)}" catch e {
      "It can't be written to a new file either: {e}"
    }

    Console.print(plan_file.encode(layout))
    Log.line("camplan: can't save the plan, so it's printed above: {problem}. {outcome}")
    return false
  }

  true
}

table exit_code(ending: ui.Ending) -> u8 {
  :quit        => 0
  :interrupted => 130  // as a shell reports Ctrl-C
}

fn main() -> u8 {
  options = cli.read<Options>("camplan") catch e { return cli.report(e) }
  plan_name: Setting = if options.file is some(named) { named.setting() } else { "plan.json" }
  path: Path = "{plan_name}"
  file = PlanFile.load(path) catch e { return io.report(1, "camplan: can't read the plan: {e}") }
  if not options.cards { return edit_plan(plan_name, file) }

  if file.is_missing() {
    return io.report(1, "camplan: can't read the plan: {io.error(path, :missing)}")
  }

  Stdout.write(cards.printout(Review.of(file.saved)))
  0
}
