// camplan [FILE] [--cards]
//
// Plans an interview's cameras on a sketch of the room, which is saved in FILE as it changes.
import cli
import io
import screen_io { ScreenIo }
import terminal
import extra/term_ui as ui
import ./app { App }
import ./cards
import ./plan_file { PlanFile }
import ./review { Review }
import ./view

// Plans an interview's cameras, and keeps the plan in FILE, or else in plan.json.
data Options {
  file: cli.File?,
  cards: Bool,  // print the setup cards, without opening the screen
}

Options is cli.Cli { file as "FILE" }

// How long the program has to finish after a signal such as SIGTERM.
const time_to_stop = 5s
const save_interval = 500ms

type State { app: App, file: PlanFile }

// This runs even if the plan hasn't changed, since its file may have. Planning goes on after a
// failure, and the save is tried again.
fn autosave(path: Path, edit state: State) {
  if ui.every("save", save_interval) {
    state.app.save_problem.clear()
    state.file.save(path, state.app.editor.layout) catch e {
      state.app.save_problem = "Not saved: {e}"
    }
  }
}

// Takes over the terminal, runs the view until it ends, and then puts the terminal back.
fn run_on_screen(path: Path, edit state: State) -> ui.Ending {
  (ending, received) = terminal.full_screen(time_to_stop, screen => with ScreenIo = screen.io() {
    options = ui.Options { uses_mouse: false, uses_alt: false }
    ui.run(edit state, options, (edit draft, edit provider) => with ui.View = edit provider {
      view.show(edit draft.app)
      autosave(path, edit draft)
    })
  })

  // If a signal stopped the program, it exits by that signal once main has returned.
  if received is some(signal) { Signals.exit_with_signal(signal) }
  ending
}

fn edit_plan(path: Path, take file: PlanFile) -> u8 {
  var state = State { app: App.new(file.saved), file }
  code = exit_code(run_on_screen(path, edit state)) catch e {
    io.report(1, "camplan: can't use the terminal: {e}")
  }

  if state.app.wants_cards_printed { Console.print(cards.all(state.app.review)) }

  // The work is saved however it ended, even if the terminal has gone.
  state.file.save(path, state.app.editor.layout) catch e {
    Console.print(plan_file.encode(state.app.editor.layout))
    return io.report(1, "camplan: can't save the plan, so it's printed above: {e}")
  }

  code
}

table exit_code(ending: ui.Ending) -> u8 {
  :quit        => 0
  :interrupted => 130  // as a shell reports Ctrl-C
}

fn main() -> u8 {
  options = cli.read<Options>("camplan") catch e { return cli.report(e) }
  path: Path = if options.file is some(named) { named.path() } else { "plan.json" }
  file = PlanFile.load(path) catch e { return io.report(1, "camplan: can't read the plan: {e}") }
  if not options.cards { return edit_plan(path, file) }

  if file.is_missing() {
    return io.report(1, "camplan: can't read the plan: {io.error(path, :missing)}")
  }

  Console.print(cards.all(Review.of(file.saved)))
  0
}
