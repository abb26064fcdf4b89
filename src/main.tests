// These tests run the real main on a fake terminal. Time is simulated, so waiting takes no time.
import file_details
import random
import sockets { FakeSignals }
import system { FakeDisk, FakeEnv, FakeLog, FakeStdin, FakeStdout }
import tasks
import unix { FakeTerminal }
import extra/tui
import ./editor
import ./plan { Plan }
import ./sets { kitchen, random_plan }

with Env = FakeEnv.new(),
  Fs, Disk, FileInfo, FileControl = FakeDisk.new(),
  Log = FakeLog.new(),
  Signals = FakeSignals.new(),
  Stdin = FakeStdin { input: [], stays_open: true },
  Stdout, Console = FakeStdout.new(),
  Terminal = FakeTerminal.new()

// Runs the program while `crew` works it, from a second after it starts. Returns its exit code.
fn run_with(crew: fn()) -> u8 {
  run_as_written()  // If a key or a signal were lost, the program would rightly keep running.
  tasks.all(
    () => main(),
    () => {
      _ = tasks.sleep(1s)
      crew()
    },
  ).0
}

// Types the keys with no pause, and returns what's on the screen after the wait.
fn press(typed: Str, wait: Duration = 1s) -> Text {
  Stdin.after(1ms, typed)
  _ = tasks.sleep(wait)
  var pane = tui.Pane.new(Terminal.columns, Terminal.rows, 0)
  _ = pane.push(Stdout.out)
  pane.frame(0).text()
}

// Runs the program on keys that end by quitting.
fn run_on(typed: Str) -> u8 { run_with(() => _ = press(typed)) }

test "q quits, and the terminal is put back" {
  code = run_with(() => {
    expect press("p").contains("speaker")
    _ = press("q")
  })

  expect code == 0 and Terminal.mode is :normal
}

test "Ctrl-C isn't a success" { expect run_on("\x03") == 130 }

test "the terminal is put back after SIGTERM" {
  _ = run_with(() => leave(:sigterm))
  expect Terminal.mode is :normal and Signals.exit_signal == :term
}

test "it says so if there's no terminal" {
  Terminal.attached = false
  expect main() == 1 and Log.lines.any(line => line.contains("can't use the terminal"))
}

test "a second file, or an unknown option, is refused with code 2" {
  (arguments, reason): (List<Text>, Str) =
    each((["a.json", "b.json"], "too many arguments"), (["--nope"], "unknown option --nope"))
  Env.arguments = arguments
  expect main() == 2 and Stdout.out.is_empty()
  expect Log.lines.size == 1 and Log.lines[0].contains(reason)
}

fn saved_names() -> Text {
  PlanFile.load("plan.json").saved.items.map(item => item.name).join(", ")
}

test "the plan is saved at a quit or Ctrl-C, and the next run carries on with it" {
  _ = run_on("pnZoë\rc{each("q", "\x03")}")
  expect run_on("lq") == 0 and saved_names() == "Zoë, Camera 1, Lamp 1"
}

test "a sensor is there in the next run, with the last change undone" {
  expect run_on("cbbuq") == 0
  expect cards_as_printed().contains("35 mm, 38° wide on Super 35")
}

test "the plan is saved at SIGTERM" {
  _ = run_with(() => {
    _ = press("m", wait: 100ms)
    leave(:sigterm)
  })

  expect saved_names() == "Mirror 1"
}

test "a change is saved in about half a second, even while the keys keep coming" {
  code = run_with(() => {
    _ = press("l", wait: 50ms)
    for _ in 0..6 { _ = press(".", wait: 100ms) }
    expect saved_names() == "Lamp 1"
    _ = press("q")
  })

  expect code == 0
}

test "a save that failed is tried again, with no key pressed" {
  Fs.free_bytes = 0
  code = run_with(() => {
    _ = press("l", wait: 2s)
    expect saved_names() == ""
    Fs.free_bytes = 1_000_000
    _ = press("", wait: 650ms)
    expect saved_names() == "Lamp 1"
    _ = press("q")
  })

  expect code == 0
}

test "if another run saves while this one is open, neither plan is lost" {
  code = run_with(() => {
    _ = press("l")
    var other = PlanFile.load("plan.json")
    other.save("plan.json", kitchen())
    expect press("s").contains("Not saved")
    _ = press("q")
  })

  expect code == 1 and PlanFile.load("plan.json").saved == kitchen()
  expect Stdout.out.contains(`"name": "Stand 1"`)
}

test "a plan whose file is replaced after its last change isn't lost" {
  code = run_with(() => {
    _ = press("l")
    Fs.files["plan.json"] = plan_file.encode(Plan.new()).into_bytes()
    expect press("").contains("Not saved")
    _ = press("q")
  })

  expect code == 1 and saved_names() == "" and Stdout.out.contains(`"name": "Lamp 1"`)
}

// Types `pp`, puts other text in the file once that's saved, types `cc` and leaves.
fn run_with_file_replaced(way: WayOut) -> u8 {
  code = run_with(() => {
    _ = press("pp")
    Fs.files["plan.json"] = copy "shopping list".bytes
    _ = press("cc")
    leave(way)
  })

  expect Fs.files["plan.json"] == "shopping list".bytes
  code
}

test "a plan that can't be saved outlives its terminal" {
  _ = run_with_file_replaced(:sighup)
  expect Signals.exit_signal == :hup
  expect PlanFile.load("plan.json.unsaved-1").saved.items.map(item => item.name).join(", ")
    == "Person 1, Person 2, Camera 1, Camera 2"
}

test "a second plan that can't be saved goes to a second file, which the message names" {
  earlier = plan_file.encode(kitchen())
  Fs.files["plan.json.unsaved-1"] = copy earlier.bytes
  expect run_with_file_replaced(:quit) == 1 and Fs.files["plan.json.unsaved-1"] == earlier.bytes

  rescued = PlanFile.load("plan.json.unsaved-2").saved
  expect rescued.items.size == 4 and Stdout.out.contains(plan_file.encode(rescued))
  expect Log.lines.any(line => line.contains("plan.json.unsaved-2"))
}

type Happening = add_lamp | undo | file_replaced | file_emptied | file_removed
type Happenings = List<Happening> where it.size <= 6

test "whatever happens to the file, a run ends with its plan there or else rescued" (
  happenings: Happenings,
) {
  open_kitchen("plan.json")
  code = run_with(() => {
    for next in happenings {
      match next {
        :add_lamp | :undo => {}
        :file_replaced => Fs.files["plan.json"] = plan_file.encode(Plan.new()).into_bytes()
        :file_emptied => Fs.files["plan.json"] = []
        :file_removed => _ = Fs.files.swap_remove("plan.json")
      }

      _ = press(if next is :add_lamp { "l" } else if next is :undo { "u" } else { "" })
    }

    _ = press("q")
  })

  var desk = editor.Editor.new(kitchen())
  for next in happenings {
    if next is :add_lamp { desk.apply(:add(:lamp)) }
    if next is :undo {
      desk.undo() catch :nothing_to_undo {}
    }
  }

  text = plan_file.encode(desk.layout)
  is_disturbed = happenings.any(next => next is not :add_lamp | :undo)
  expect (Fs.files.get("plan.json") == text.bytes) == not is_disturbed
  expect code == if is_disturbed { 1 } else { 0 }
  expect Stdout.out.contains("Not saved") == is_disturbed
  expect Stdout.out.contains(text) == is_disturbed
  expect Fs.files.has("plan.json.unsaved-1") == is_disturbed
  if is_disturbed { expect Fs.files["plan.json.unsaved-1"] == text.bytes }
}

type WayOut = quit | ctrl_c | print_cards | input_closed | sighup | sigint | sigquit | sigterm

fn leave(way: WayOut) {
  match way {
    :quit => _ = press("q")
    :ctrl_c => _ = press("\x03")
    :print_cards => _ = press("vp")
    :input_closed => {
      Stdin.stays_open = false
      _ = press("\t")
    }
    :sighup => Signals.after(1ms, :hup)
    :sigint => Signals.after(1ms, :int)
    :sigquit => Signals.after(1ms, :quit)
    :sigterm => Signals.after(1ms, :term)
  }
}

type Occupant = nothing | file | empty_file | folder | link | dangling_link | link_loop | link_out
type Occupants = List<Occupant> where it.size <= 12

fn occupy(name: Str, occupant: Occupant) {
  path = system.any_path(name)
  match occupant {
    :nothing => {}
    :file => io.save(path, plan_file.encode(kitchen()))
    :empty_file => io.save(path, "")
    :folder => io.make_folders(path)
    :link => file_details.make_symlink("day.json", path)
    :dangling_link => file_details.make_symlink("nowhere", path)
    :link_loop => file_details.make_symlink(system.any_path("/here/{name}"), path)
    :link_out => file_details.make_symlink("/tmp/nowhere", path)
  }
}

test "by any way out, a plan is rescued to the first free name, and no other file changes" (
  way: WayOut,
  occupants: Occupants,
) {
  open_kitchen("shoot/day.json")
  for index, occupant in occupants { occupy("shoot/day.json.unsaved-{index + 1}", occupant) }

  var expected = copy Fs.files
  code = run_with(() => {
    Fs.files["shoot/day.json"] = copy "shopping list".bytes
    _ = press("l")
    leave(way)
  })

  var desk = editor.Editor.new(kitchen())
  desk.apply(:add(:lamp))
  name = "shoot/day.json.unsaved-{(occupants.find(:nothing) else occupants.size) + 1}"
  expected["shoot/day.json"] = copy "shopping list".bytes
  expected[name] = plan_file.encode(desk.layout).into_bytes()
  expect Fs.files == expected
  expect code == 1 and Stdout.out.contains(expected[name])
  expect Log.lines.last() is some(message) and message.ends_with("It's also in {name}")
}

test "by any way out, a run whose last save succeeds leaves no other file" {
  way = each(WayOut.all)
  Fs.free_bytes = 0
  _ = run_with(() => {
    // This ends between two tries, so only the save on the way out can succeed.
    expect press("l", wait: 2100ms).contains("Not saved")
    Fs.free_bytes = 1_000_000
    leave(way)
  })

  expect Fs.files.keys() == ["plan.json"] and saved_names() == "Lamp 1"
}

test "looking without changing anything makes no file" {
  code = run_with(() => {
    _ = press("", wait: 4s)
    _ = press("q")
  })

  expect code == 0 and not Fs.files.has("plan.json")
}

test "a plan that can't be saved says so, and is printed at the end" {
  Fs.free_bytes = 0
  code = run_with(() => {
    expect press("l").contains("Not saved")
    _ = press("q")
  })

  expect code == 1 and Stdout.out.contains(`"name": "Lamp 1"`) and Fs.files.is_empty()
  expect Log.lines.any(line => line.contains("It can't be written to a new file either"))
}

test "a file that isn't a valid plan is left alone" {
  good = plan_file.encode(kitchen())
  bad = each(
    "",
    "shopping list",
    good.replace("Ben", "Ann"),
    good.replace("Ben", `\u001b[2J`),
    good.replace("3800", "4001"),
    good.replace("299", "360"),
  )
  Fs.files["plan.json"] = copy bad.bytes
  expect run_on("pq") == 1 and Fs.files["plan.json"] == bad.bytes
}

test "--cards prints the cards with no terminal, but not for a missing file" {
  Terminal.attached = false
  Env.arguments = ["kitchen.json", "--cards"]
  expect main() == 1 and Stdout.out.is_empty()

  Fs.files["kitchen.json"] = plan_file.encode(kitchen()).into_bytes()
  expect main() == 0 and Stdout.out == "{cards.all(Review.of(kitchen()))}\n"
}

test "the cards can be printed from the screen, and the plan is still saved" {
  expect run_on("pcvp") == 0 and saved_names() == "Person 1, Camera 1"
  expect Stdout.out.ends_with("{cards.all(Review.of(PlanFile.load("plan.json").saved))}\n")
}

const down = "\x1b[B"
const escape = "\x1b"

fn open_kitchen(name: Str = "kitchen.json") {
  Env.arguments = [name]
  Fs.files[name] = plan_file.encode(kitchen()).into_bytes()
}

// Returns what `--cards` prints for the plan that the last run opened.
fn cards_as_printed() -> List<u8> {
  Env.arguments.push("--cards")
  Stdout.out.clear()
  expect main() == 0
  Stdout.out
}

test "s saves the cards as --cards prints them, and says so until the next key" {
  open_kitchen()
  code = run_with(() => {
    expect press("vs").contains("Saved the cards in kitchen.txt.")
    expect press("").contains("Saved the cards in kitchen.txt.")
    expect not press(down).contains("Saved")
    _ = press("qq")
  })

  saved = Fs.files["kitchen.txt"]
  expect code == 0 and saved == cards_as_printed()
  boxes = saved.utf8_lossy().split_text("┌").list()[1..]
  expect boxes.size == 4 and boxes[2].contains("┐\n│ Camera 2 ")
  expect boxes[2].contains("Ann, 2.51 m away, looks right, medium close-up (1.06 m across)")
}

test "the saved cards have the latest change, and saving them is no step of undo" {
  open_kitchen()
  code = run_with(() => {
    _ = press("bvs")
    expect Fs.files["kitchen.txt"].contains("28 mm, 46° wide on Super 35")
    expect press("{escape}u").contains("Camera 1: 28 mm, 65° wide")
    expect Fs.files["kitchen.txt"].contains("28 mm, 46° wide on Super 35")
    expect press("vs").contains("Saved the cards in kitchen.txt.")
    _ = press("qq")
  })

  expect code == 0 and Fs.files["kitchen.txt"] == cards_as_printed()
  expect not Fs.files["kitchen.txt"].contains("Super 35")
}

test "keys that follow s with no pause don't reach the saved cards" {
  open_kitchen()
  expect run_on("bvs{escape}uq") == 0
  expect Fs.files["kitchen.txt"] == "{cards.all(Review.of(kitchen(:super_35)))}\n".bytes
}

test "the screen names the cards' file with its folder" {
  (plan_name, name) =
    each(("shoots/day.2.json", "shoots/day.2.txt"), ("shoots.old/plan", "shoots.old/plan.txt"))
  open_kitchen(plan_name)
  code = run_with(() => {
    expect press("vs").contains("Saved the cards in {name}.")
    _ = press("qq")
  })

  expect code == 0 and Fs.files[name] == cards_as_printed()
}

test "with no file named, an empty room's one card goes in plan.txt" {
  expect run_on("vsqq") == 0 and Fs.files.keys() == ["plan.txt"]
  saved = Fs.files["plan.txt"].utf8_lossy()
  expect saved.count("┌") == 1 and saved.contains("Room, 5.00 m × 4.00 m")
}

test "the cards stay where they were scrolled to, and are all saved" {
  open_kitchen()
  (Terminal.columns, Terminal.rows) = each((120, 40), (80, 24), (40, 10))
  scroll = each(down.repeat(10), "\x1b[F")
  code = run_with(() => {
    top = press("v")
    before = press(scroll)
    after = press("s")
    expect before != top and after.contains("Saved the cards in kitchen.txt.")

    // The message covers the last line of the cards, and moves only the scroll bar.
    kept = Terminal.rows - 2
    expect before.replace("┃", " ").lines()[..kept] == after.replace("┃", " ").lines()[..kept]
    _ = press("p")
  })

  saved = Fs.files["kitchen.txt"]
  expect code == 0 and Stdout.out.ends_with(saved) and saved == cards_as_printed()
}

test "cards that can't be saved say why, and can be saved later" {
  open_kitchen("shoots/kitchen.json")
  code = run_with(() => {
    _ = press("v")
    io.rename("shoots", "moved")
    expect press("s").contains(`Cards not saved: "shoots/kitchen.txt": no such file or folder`)
    io.rename("moved", "shoots")
    screen = press("s")
    expect screen.contains("Saved the cards in shoots/kitchen.txt.")
      and not screen.contains("not saved")
    _ = press("{escape}q")
  })

  expect code == 0 and Fs.files["shoots/kitchen.txt"] == cards_as_printed()
}

test "neither notes nor the plan are replaced by cards, and planning goes on" {
  Fs.files["kitchen.txt"] = copy "shopping list".bytes
  (plan_name, reason) = each(
    ("kitchen.json", "kitchen.txt holds something other than cards."),
    ("day.txt", "day.txt is the plan's own file."),
  )
  open_kitchen(plan_name)
  before = Fs.files
  code = run_with(() => {
    expect press("vs").contains("Cards not saved: {reason}") and Fs.files == before
    expect not press(down).contains("not saved")
    _ = press("{escape}lq")
  })

  expect code == 0 and Fs.files[plan_name].contains("Lamp 2") and Fs.files.size == 2
  expect Fs.files["kitchen.txt"] == "shopping list".bytes
}

test "on the sketch s adds a stand, and printing the cards writes no file" {
  open_kitchen()
  code = run_with(() => {
    expect press("s").contains("Stand 2: stand")
    _ = press("vp")
  })

  printed = Stdout.out
  expect code == 0 and printed.ends_with(cards_as_printed()) and Fs.files.keys() == ["kitchen.json"]
}

test "whenever the screen says saved, the file has the cards of the plan as it stands" (
  picks: [u8; 8],
) {
  choices = ["vs", "vs", "s", "b", "\tx", "u", "U", "c.", down, "v", "{escape}+", "nJo\r"]
  open_kitchen()
  Fs.files["kitchen.txt"] = printout(kitchen())
  _ = run_with(() => {
    for pick in picks {
      screen = press(choices[pick % choices.size])
      expect not screen.contains("Cards not saved")
      if screen.contains("Saved the cards in kitchen.txt.") {
        layout = PlanFile.load("kitchen.json").saved
        expect Fs.files["kitchen.txt"] == "{cards.all(Review.of(layout))}\n".bytes
      }
    }

    _ = press("\x03")
  })
}

test "cards with full-width spaces in their names fit their boxes, and save again" {
  people = ["山田　太郎", "佐藤　花子", "高橋　美咲"].map(name => "pn{name}\r").join("")
  saved = "Saved the cards in plan.txt."
  _ = run_with(() => {
    _ = press("{people}cc{"\x1b[1;2A".repeat(6)}v")
    expect press("s").contains(saved) and press("s").contains(saved)
    _ = press("qq")
  })

  first = Fs.files["plan.txt"].utf8_lossy()
  expect first.contains("✗ Camera 1 + Camera 2 cross 山田　太郎")
  expect first.lines().all(line => line.is_empty() or tui.display_width(line) == 72)
  _ = run_with(() => {
    expect press("\x1b[1;2Bvs").contains(saved)
    _ = press("qq")
  })

  expect Fs.files["plan.txt"] != first.bytes
}

fn asks_again(screen: Str, name: Str = "kitchen.txt") -> Bool {
  screen.contains("Cards not saved: {name} has other cards. Press s again to replace them.")
}

// Types a note over the first blank row, and keeps the box in line.
fn with_note(printed: [u8], note: Str) -> List<u8> {
  text = printed.utf8_lossy()
  (before, some(after)) = text.cut_text("│{" ".repeat(70)}│") else panic("it has a blank row")
  "{before}│ {note.pad_end(69)}│{after}".into_bytes()
}

test "a note on the cards is replaced only by s twice running, with no change between" {
  open_kitchen()
  code = run_with(() => {
    _ = press("vs")
    saved = Fs.files["kitchen.txt"]
    Fs.files["kitchen.txt"] = with_note(saved, "Call Ann before 9")
    expect asks_again(press("s")) and Fs.files["kitchen.txt"].contains("Call Ann before 9")
    expect asks_again(press("{down}s")) and Fs.files["kitchen.txt"].contains("Call Ann before 9")
    Fs.files["kitchen.txt"] = with_note(saved, "Call Ann before 8")
    expect asks_again(press("s")) and Fs.files["kitchen.txt"].contains("Call Ann before 8")
    expect press("s").contains("Saved the cards in kitchen.txt.")
    _ = press("qq")
  })

  expect code == 0 and Fs.files["kitchen.txt"] == cards_as_printed()
}

test "another plan's cards are left alone, and the plan's own are replaced at once" {
  open_kitchen("day.1")
  expect run_on("bvsqq") == 0

  open_kitchen("day.2")
  code = run_with(() => {
    expect asks_again(press("vs"), "day.txt")
    _ = press("qq")
  })

  expect code == 0 and Fs.files["day.txt"].contains("Super 35")

  Env.arguments = ["day.1"]
  _ = run_with(() => {
    expect press("bvs").contains("Saved the cards in day.txt.")
    expect Fs.files["day.txt"].contains("Micro Four Thirds")
    expect press("{escape}bvs").contains("Saved the cards in day.txt.")
    _ = press("qq")
  })

  expect Fs.files["day.txt"] == cards_as_printed()
}

test "a file that isn't cards, or is the plan, is refused however often s is pressed" {
  Fs.files["kitchen.txt"] = copy "Call Ann".bytes
  (plan_name, reason) = each(
    ("kitchen.json", "kitchen.txt holds something other than cards."),
    ("day.txt", "day.txt is the plan's own file."),
  )
  open_kitchen(plan_name)
  before = Fs.files
  _ = run_with(() => {
    for typed in ["vs", "s", "s"] {
      expect press(typed).contains("Cards not saved: {reason}") and Fs.files == before
    }

    _ = press("qq")
  })
}

// What the crew does at the cards, or someone else does to their file.
type CardsStep = save | other_key | next_sensor | put(Contents) | remove_file
type Contents = cards_on(plan.Sensor) | with_note(Bool) | another_plans | shopping_list

fn any_cards_step(edit rng: random.Rng) -> CardsStep {
  others: List<CardsStep> = [
    :other_key,
    :next_sensor,
    :next_sensor,
    :put(:cards_on(plan.Sensor.all[rng.below(3)])),
    :put(:cards_on(plan.Sensor.all[rng.below(3)])),
    :put(:with_note(rng.chance(0.5))),
    :put(:another_plans),
    :put(:shopping_list),
    :remove_file,
  ]
  if rng.chance(0.5) { :save } else { others[rng.below(others.size)] }
}

fn printout(layout: Plan) -> List<u8> { "{cards.all(Review.of(layout))}\n".into_bytes() }

fn Contents.bytes(self) -> List<u8> {
  match self {
    :cards_on(sensor) => printout(kitchen(sensor))
    :with_note(is_late) => with_note(printout(kitchen()), if is_late { "At 9" } else { "At 8" })
    :another_plans => printout(Plan.new())
    :shopping_list => copy "shopping list".bytes
  }
}

// What the crew knows, in the ticket's words. `warned_of` is what the last key was refused for.
data Crew { sensor: Size = 0, last_saved: Contents? = none, warned_of: Contents? = none }

// Presses s, checks the screen, and returns what the file should now hold.
fn Crew.save(edit self, there: Contents?) -> Contents? {
  (now, confirmed) = (Contents.cards_on(plan.Sensor.all[@sensor]), @warned_of.take())
  screen = press("s")
  if there == :shopping_list {
    expect screen.contains("Cards not saved: kitchen.txt holds something other than cards.")
    return there
  }

  if there is none
      or there == @last_saved
      or there == :cards_on(:full_frame)
      or there == now
      or there == confirmed {
    expect screen.contains("Saved the cards in kitchen.txt.")
    @last_saved = now
    return now
  }

  expect asks_again(screen)
  @warned_of = there
  there
}

test "s replaces the plan's own cards at once, other cards if confirmed, and nothing else" (
  seed: u64,
) {
  set_time_limit(120s)
  open_kitchen()
  _ = run_with(() => {
    var rng = random.new(seed), crew = Crew {}, there: Contents? = none
    _ = press("v")
    for _ in 0..40 {
      match any_cards_step(edit rng) {
        :save => there = crew.save(there)
        :other_key => {
          _ = press(down)
          crew.warned_of = none
        }
        :next_sensor => {
          _ = press("{escape}bv")
          (crew.sensor, crew.warned_of) = ((crew.sensor + 1) % 3, none)
        }
        :put(contents) => (Fs.files["kitchen.txt"], there) = (contents.bytes(), contents)
        :remove_file => {
          _ = Fs.files.swap_remove("kitchen.txt")
          there = none
        }
      }

      expect Fs.files.get("kitchen.txt") == there?.bytes()
    }

    _ = press("qq")
  })
}

test "any key between the two presses makes s start over" {
  open_kitchen()
  Fs.files["kitchen.txt"] = printout(Plan.new())
  key = each(down, "\t", "S", "z", "vv", "\x0c", "\x13", "\x1b[15~", "\x1b[200~s\x1b[201~")
  _ = run_with(() => {
    expect asks_again(press("vs")) and not asks_again(press(key)) and asks_again(press("s"))
    expect Fs.files["kitchen.txt"] == printout(Plan.new())
    _ = press("qq")
  })
}

test "a resize between the two presses leaves the question open" {
  open_kitchen()
  Fs.files["kitchen.txt"] = printout(kitchen()).replace("Ann", "Amy")
  _ = run_with(() => {
    expect asks_again(press("vs"))
    Terminal.after(1ms, 100, 30)
    Signals.after(1ms, :winch)
    screen = press("")
    expect not screen.lines()[29].is_blank() and asks_again(screen)
    expect press("s").contains("Saved the cards in kitchen.txt.")
    _ = press("qq")
  })

  expect Fs.files["kitchen.txt"] == cards_as_printed()
}
