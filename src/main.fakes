// Runs the real main on a fake terminal and disk, for the tests that say `with main`. Time is
// simulated, so waiting takes no time.
import sockets { FakeSignals }
import system { FakeDisk, FakeEnv, FakeLog, FakeStdin, FakeStdout }
import tasks
import unix { FakeTerminal }
import extra/tui
import ./sets { kitchen }

with Env = FakeEnv.new(),
  Fs, Disk, FileInfo, FileControl = FakeDisk.new(),
  Log = FakeLog.new(),
  Signals = FakeSignals.new(),
  Stdin = FakeStdin { input: [], stays_open: true },
  Stdout, Console = FakeStdout.new(),
  Terminal = FakeTerminal.new()

// Runs the program while `crew` works it, from a second after it starts. Returns its exit code.
pub fn run_with(crew: fn()) -> u8 {
  run_as_written()  // If a key or a signal were lost, the program would rightly keep running.
  tasks.all(
    () => main(),
    () => {
      _ = tasks.sleep(1s)
      crew()
    },
  ).0
}

// Types the keys with no pause, and returns what's on the screen after the wait.
pub fn press(typed: Str, wait: Duration = 1s) -> Text {
  Stdin.after(1ms, typed)
  _ = tasks.sleep(wait)
  var pane = tui.Pane.new(Terminal.columns, Terminal.rows, 0)
  _ = pane.push(Stdout.out)
  pane.frame(0).text()
}

// Runs the program on keys that end by quitting.
pub fn run_on(typed: Str) -> u8 { run_with(() => _ = press(typed)) }

pub type WayOut = quit | ctrl_c | print_cards | input_closed | sighup | sigint | sigquit | sigterm

pub fn leave(way: WayOut) {
  match way {
    :quit => _ = press("q")
    :ctrl_c => _ = press("\x03")
    :print_cards => _ = press("vp")
    :input_closed => {
      Stdin.stays_open = false
      _ = press("\t")
    }
    :sighup => Signals.after(1ms, :hup)
    :sigint => Signals.after(1ms, :int)
    :sigquit => Signals.after(1ms, :quit)
    :sigterm => Signals.after(1ms, :term)
  }
}

pub fn open_kitchen(name: Str = "kitchen.json") {
  Env.arguments = [name]
  Fs.files[name] = plan_file.encode(kitchen()).into_bytes()
}

pub fn saved_names() -> Text {
  PlanFile.load("plan.json").saved.items.map(item => item.name).join(", ")
}

// Returns what `--cards` prints for the plan that the last run opened.
pub fn cards_as_printed() -> List<u8> {
  Env.arguments.push("--cards")
  Stdout.out.clear()
  expect main() == 0
  Stdout.out
}
