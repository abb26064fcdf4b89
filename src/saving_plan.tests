// The running program saves the plan as it changes, and rescues one that can't be saved.
import file_details
import io
import system
import ./editor
import ./main {
  WayOut, cards_as_printed, leave, open_kitchen, press, run_on, run_with, saved_names,
}
import ./plan { Plan }
import ./plan_file { PlanFile }
import ./sets { kitchen }

with main

test "the plan is saved at a quit or Ctrl-C, and the next run carries on with it" {
  _ = run_on("pnZoë\rc{each("q", "\x03")}")
  expect run_on("lq") == 0 and saved_names() == "Zoë, Camera 1, Lamp 1"
}

test "a sensor is there in the next run, with the last change undone" {
  expect run_on("cbbuq") == 0
  expect cards_as_printed().contains("35 mm, 38° wide on Super 35")
}

test "the plan is saved at SIGTERM" {
  _ = run_with(() => {
    _ = press("m", wait: 100ms)
    leave(:sigterm)
  })

  expect saved_names() == "Mirror 1"
}

test "a change is saved in about half a second, even while the keys keep coming" {
  code = run_with(() => {
    _ = press("l", wait: 50ms)
    for _ in 0..6 { _ = press(".", wait: 100ms) }
    expect saved_names() == "Lamp 1"
    _ = press("q")
  })

  expect code == 0
}

test "a save that failed is tried again, with no key pressed" {
  Fs.free_bytes = 0
  code = run_with(() => {
    _ = press("l", wait: 2s)
    expect saved_names() == ""
    Fs.free_bytes = 1_000_000
    _ = press("", wait: 650ms)
    expect saved_names() == "Lamp 1"
    _ = press("q")
  })

  expect code == 0
}

test "if another run saves while this one is open, neither plan is lost" {
  code = run_with(() => {
    _ = press("l")
    var other = PlanFile.load("plan.json")
    other.save("plan.json", kitchen())
    expect press("s").contains("Not saved")
    _ = press("q")
  })

  expect code == 1 and PlanFile.load("plan.json").saved == kitchen()
  expect Stdout.out.contains(`"name": "Stand 1"`)
}

test "a plan whose file is replaced after its last change isn't lost" {
  code = run_with(() => {
    _ = press("l")
    Fs.files["plan.json"] = plan_file.encode(Plan.new()).into_bytes()
    expect press("").contains("Not saved")
    _ = press("q")
  })

  expect code == 1 and saved_names() == "" and Stdout.out.contains(`"name": "Lamp 1"`)
}

// Types `pp`, puts other text in the file once that's saved, types `cc` and leaves.
fn run_with_file_replaced(way: WayOut) -> u8 {
  code = run_with(() => {
    _ = press("pp")
    Fs.files["plan.json"] = copy "shopping list".bytes
    _ = press("cc")
    leave(way)
  })

  expect Fs.files["plan.json"] == "shopping list".bytes
  code
}

test "a plan that can't be saved outlives its terminal" {
  _ = run_with_file_replaced(:sighup)
  expect Signals.exit_signal == :hup
  expect PlanFile.load("plan.json.unsaved-1").saved.items.map(item => item.name).join(", ")
    == "Person 1, Person 2, Camera 1, Camera 2"
}

test "a second plan that can't be saved goes to a second file, which the message names" {
  earlier = plan_file.encode(kitchen())
  Fs.files["plan.json.unsaved-1"] = copy earlier.bytes
  expect run_with_file_replaced(:quit) == 1 and Fs.files["plan.json.unsaved-1"] == earlier.bytes

  rescued = PlanFile.load("plan.json.unsaved-2").saved
  expect rescued.items.size == 4 and Stdout.out.contains(plan_file.encode(rescued))
  expect Log.lines.any(line => line.contains("plan.json.unsaved-2"))
}

type Happening = add_lamp | undo | file_replaced | file_emptied | file_removed
type Happenings = List<Happening> where it.size <= 6

test "whatever happens to the file, a run ends with its plan there or else rescued" (
  happenings: Happenings,
) {
  open_kitchen("plan.json")
  code = run_with(() => {
    for next in happenings {
      match next {
        :add_lamp | :undo => {}
        :file_replaced => Fs.files["plan.json"] = plan_file.encode(Plan.new()).into_bytes()
        :file_emptied => Fs.files["plan.json"] = []
        :file_removed => _ = Fs.files.swap_remove("plan.json")
      }

      _ = press(if next is :add_lamp { "l" } else if next is :undo { "u" } else { "" })
    }

    _ = press("q")
  })

  var desk = editor.Editor.new(kitchen())
  for next in happenings {
    if next is :add_lamp { desk.apply(:add(:lamp)) }
    if next is :undo {
      desk.undo() catch :nothing_to_undo {}
    }
  }

  text = plan_file.encode(desk.layout)
  is_disturbed = happenings.any(next => next is not :add_lamp | :undo)
  expect (Fs.files.get("plan.json") == text.bytes) == not is_disturbed
  expect code == if is_disturbed { 1 } else { 0 }
  expect Stdout.out.contains("Not saved") == is_disturbed
  expect Stdout.out.contains(text) == is_disturbed
  expect Fs.files.has("plan.json.unsaved-1") == is_disturbed
  if is_disturbed { expect Fs.files["plan.json.unsaved-1"] == text.bytes }
}

type Occupant = nothing | file | empty_file | folder | link | dangling_link | link_loop | link_out
type Occupants = List<Occupant> where it.size <= 12

fn occupy(name: Str, occupant: Occupant) {
  path = system.any_path(name)
  match occupant {
    :nothing => {}
    :file => io.save(path, plan_file.encode(kitchen()))
    :empty_file => io.save(path, "")
    :folder => io.make_folders(path)
    :link => file_details.make_symlink("day.json", path)
    :dangling_link => file_details.make_symlink("nowhere", path)
    :link_loop => file_details.make_symlink(system.any_path("/here/{name}"), path)
    :link_out => file_details.make_symlink("/tmp/nowhere", path)
  }
}

test "by any way out, a plan is rescued to the first free name, and no other file changes" (
  way: WayOut,
  occupants: Occupants,
) {
  open_kitchen("shoot/day.json")
  for index, occupant in occupants { occupy("shoot/day.json.unsaved-{index + 1}", occupant) }

  var expected = copy Fs.files
  code = run_with(() => {
    Fs.files["shoot/day.json"] = copy "shopping list".bytes
    _ = press("l")
    leave(way)
  })

  var desk = editor.Editor.new(kitchen())
  desk.apply(:add(:lamp))
  name = "shoot/day.json.unsaved-{(occupants.find(:nothing) else occupants.size) + 1}"
  expected["shoot/day.json"] = copy "shopping list".bytes
  expected[name] = plan_file.encode(desk.layout).into_bytes()
  expect Fs.files == expected
  expect code == 1 and Stdout.out.contains(expected[name])
  expect Log.lines.last() is some(message) and message.ends_with("It's also in {name}")
}

test "by any way out, a run whose last save succeeds leaves no other file" {
  way = each(WayOut.all)
  Fs.free_bytes = 0
  _ = run_with(() => {
    // This ends between two tries, so only the save on the way out can succeed.
    expect press("l", wait: 2100ms).contains("Not saved")
    Fs.free_bytes = 1_000_000
    leave(way)
  })

  expect Fs.files.keys() == ["plan.json"] and saved_names() == "Lamp 1"
}

test "looking without changing anything makes no file" {
  code = run_with(() => {
    _ = press("", wait: 4s)
    _ = press("q")
  })

  expect code == 0 and not Fs.files.has("plan.json")
}

test "a plan that can't be saved says so, and is printed at the end" {
  Fs.free_bytes = 0
  code = run_with(() => {
    expect press("l").contains("Not saved")
    _ = press("q")
  })

  expect code == 1 and Stdout.out.contains(`"name": "Lamp 1"`) and Fs.files.is_empty()
  expect Log.lines.any(line => line.contains("It can't be written to a new file either"))
}

test "a file that isn't a valid plan is left alone" {
  good = plan_file.encode(kitchen())
  bad = each(
    "",
    "shopping list",
    good.replace("Ben", "Ann"),
    good.replace("Ben", `\u001b[2J`),
    good.replace("3800", "4001"),
    good.replace("299", "360"),
  )
  Fs.files["plan.json"] = copy bad.bytes
  expect run_on("pq") == 1 and Fs.files["plan.json"] == bad.bytes
}
