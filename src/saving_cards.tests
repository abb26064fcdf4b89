// What `s` does while the running program shows the cards.
import io
import random
import extra/tui
import ./cards { cards_of }
import ./main { cards_as_printed, open_kitchen, press, run_on, run_with }
import ./plan { Plan }
import ./plan_file { PlanFile }
import ./sets { kitchen }

with main

const down = "\x1b[B"
const escape = "\x1b"

test "s saves the cards as --cards prints them, and says so until the next key" {
  open_kitchen()
  code = run_with(() => {
    expect press("vs").contains("Saved the cards in kitchen.txt.")
    expect press("").contains("Saved the cards in kitchen.txt.")
    expect not press(down).contains("Saved")
    _ = press("qq")
  })

  saved = Fs.files["kitchen.txt"]
  expect code == 0 and saved == cards_as_printed()
  boxes = saved.utf8_lossy().split_text("┌").list()[1..]
  expect boxes.size == 4 and boxes[2].contains("┐\n│ Camera 2 ")
  expect boxes[2].contains("Ann, 2.51 m away, looks right, medium close-up (1.06 m across)")
}

test "the saved cards have the latest change, and saving them is no step of undo" {
  open_kitchen()
  code = run_with(() => {
    _ = press("bvs")
    expect Fs.files["kitchen.txt"].contains("28 mm, 46° wide on Super 35")
    expect press("{escape}u").contains("Camera 1: 28 mm, 65° wide")
    expect Fs.files["kitchen.txt"].contains("28 mm, 46° wide on Super 35")
    expect press("vs").contains("Saved the cards in kitchen.txt.")
    _ = press("qq")
  })

  expect code == 0 and Fs.files["kitchen.txt"] == cards_as_printed()
  expect not Fs.files["kitchen.txt"].contains("Super 35")
}

test "keys that follow s with no pause don't reach the saved cards" {
  open_kitchen()
  expect run_on("bvs{escape}uq") == 0
  expect Fs.files["kitchen.txt"] == cards_of(kitchen(:super_35))
}

test "the screen names the cards' file with its folder" {
  (plan_name, name) =
    each(("shoots/day.2.json", "shoots/day.2.txt"), ("shoots.old/plan", "shoots.old/plan.txt"))
  open_kitchen(plan_name)
  code = run_with(() => {
    expect press("vs").contains("Saved the cards in {name}.")
    _ = press("qq")
  })

  expect code == 0 and Fs.files[name] == cards_as_printed()
}

test "with no file named, an empty room's one card goes in plan.txt" {
  expect run_on("vsqq") == 0 and Fs.files.keys() == ["plan.txt"]
  saved = Fs.files["plan.txt"].utf8_lossy()
  expect saved.count("┌") == 1 and saved.contains("Room, 5.00 m × 4.00 m")
}

test "the cards stay where they were scrolled to, and are all saved" {
  open_kitchen()
  (Terminal.columns, Terminal.rows) = each((120, 40), (80, 24), (40, 10))
  scroll = each(down.repeat(10), "\x1b[F")
  code = run_with(() => {
    top = press("v")
    before = press(scroll)
    after = press("s")
    expect before != top and after.contains("Saved the cards in kitchen.txt.")

    // The message covers the last line of the cards, and moves only the scroll bar.
    kept = Terminal.rows - 2
    expect before.replace("┃", " ").lines()[..kept] == after.replace("┃", " ").lines()[..kept]
    _ = press("p")
  })

  saved = Fs.files["kitchen.txt"]
  expect code == 0 and Stdout.out.ends_with(saved) and saved == cards_as_printed()
}

test "cards that can't be saved say why, and can be saved later" {
  open_kitchen("shoots/kitchen.json")
  code = run_with(() => {
    _ = press("v")
    io.rename("shoots", "moved")
    expect press("s").contains(`Cards not saved: "shoots/kitchen.txt": no such file or folder`)
    io.rename("moved", "shoots")
    screen = press("s")
    expect screen.contains("Saved the cards in shoots/kitchen.txt.")
      and not screen.contains("not saved")
    _ = press("{escape}q")
  })

  expect code == 0 and Fs.files["shoots/kitchen.txt"] == cards_as_printed()
}

test "notes and the plan are refused however often s is pressed, and planning goes on" {
  Fs.files["kitchen.txt"] = copy "shopping list".bytes
  (plan_name, reason) = each(
    ("kitchen.json", "kitchen.txt holds something other than cards."),
    ("day.txt", "day.txt is the plan's own file."),
  )
  open_kitchen(plan_name)
  before = Fs.files
  code = run_with(() => {
    for typed in ["vs", "s", "s"] {
      expect press(typed).contains("Cards not saved: {reason}") and Fs.files == before
    }

    expect not press(down).contains("not saved")
    _ = press("{escape}lq")
  })

  expect code == 0 and Fs.files[plan_name].contains("Lamp 2") and Fs.files.size == 2
  expect Fs.files["kitchen.txt"] == "shopping list".bytes
}

test "on the sketch s adds a stand, and printing the cards writes no file" {
  open_kitchen()
  code = run_with(() => {
    expect press("s").contains("Stand 2: stand")
    _ = press("vp")
  })

  printed = Stdout.out
  expect code == 0 and printed.ends_with(cards_as_printed()) and Fs.files.keys() == ["kitchen.json"]
}

test "whenever the screen says saved, the file has the cards of the plan as it stands" (
  picks: [u8; 8],
) {
  choices = ["vs", "vs", "s", "b", "\tx", "u", "U", "c.", down, "v", "{escape}+", "nJo\r"]
  open_kitchen()
  Fs.files["kitchen.txt"] = cards_of(kitchen())
  _ = run_with(() => {
    for pick in picks {
      screen = press(choices[pick % choices.size])
      expect not screen.contains("Cards not saved")
      if screen.contains("Saved the cards in kitchen.txt.") {
        layout = PlanFile.load("kitchen.json").saved
        expect Fs.files["kitchen.txt"] == cards_of(layout)
      }
    }

    _ = press("\x03")
  })
}

test "cards with full-width spaces in their names fit their boxes, and save again" {
  people = ["山田　太郎", "佐藤　花子", "高橋　美咲"].map(name => "pn{name}\r").join("")
  saved = "Saved the cards in plan.txt."
  _ = run_with(() => {
    _ = press("{people}cc{"\x1b[1;2A".repeat(6)}v")
    expect press("s").contains(saved) and press("s").contains(saved)
    _ = press("qq")
  })

  first = Fs.files["plan.txt"].utf8_lossy()
  expect first.contains("✗ Camera 1 + Camera 2 cross 山田　太郎")
  expect first.lines().all(line => line.is_empty() or tui.display_width(line) == 72)
  _ = run_with(() => {
    expect press("\x1b[1;2Bvs").contains(saved)
    _ = press("qq")
  })

  expect Fs.files["plan.txt"] != first.bytes
}

fn asks_again(screen: Str, name: Str = "kitchen.txt") -> Bool {
  screen.contains("Cards not saved: {name} has other cards. Press s again to replace them.")
}

// Types a note over the first blank row, and keeps the box in line.
fn with_note(printed: [u8], note: Str) -> List<u8> {
  text = printed.utf8_lossy()
  (before, some(after)) = text.cut_text("│{" ".repeat(70)}│") else panic("it has a blank row")
  "{before}│ {note.pad_end(69)}│{after}".into_bytes()
}

test "a note on the cards is replaced only by s twice running, with no change between" {
  open_kitchen()
  code = run_with(() => {
    _ = press("vs")
    saved = Fs.files["kitchen.txt"]
    Fs.files["kitchen.txt"] = with_note(saved, "Call Ann before 9")
    expect asks_again(press("s")) and Fs.files["kitchen.txt"].contains("Call Ann before 9")
    expect asks_again(press("{down}s")) and Fs.files["kitchen.txt"].contains("Call Ann before 9")
    Fs.files["kitchen.txt"] = with_note(saved, "Call Ann before 8")
    expect asks_again(press("s")) and Fs.files["kitchen.txt"].contains("Call Ann before 8")
    expect press("s").contains("Saved the cards in kitchen.txt.")
    _ = press("qq")
  })

  expect code == 0 and Fs.files["kitchen.txt"] == cards_as_printed()
}

test "another plan's cards are left alone, and the plan's own are replaced at once" {
  open_kitchen("day.1")
  expect run_on("bvsqq") == 0

  open_kitchen("day.2")
  code = run_with(() => {
    expect asks_again(press("vs"), "day.txt")
    _ = press("qq")
  })

  expect code == 0 and Fs.files["day.txt"].contains("Super 35")

  Env.arguments = ["day.1"]
  _ = run_with(() => {
    expect press("bvs").contains("Saved the cards in day.txt.")
    expect Fs.files["day.txt"].contains("Micro Four Thirds")
    expect press("{escape}bvs").contains("Saved the cards in day.txt.")
    _ = press("qq")
  })

  expect Fs.files["day.txt"] == cards_as_printed()
}

// What the crew does at the cards, or someone else does to their file.
type CardsStep = save | other_key | next_sensor | put(Contents) | remove_file
type Contents = cards_on(plan.Sensor) | with_note(Bool) | another_plans | shopping_list

fn any_cards_step(edit rng: random.Rng) -> CardsStep {
  others: List<CardsStep> = [
    :other_key,
    :next_sensor,
    :next_sensor,
    :put(:cards_on(plan.Sensor.all[rng.below(3)])),
    :put(:cards_on(plan.Sensor.all[rng.below(3)])),
    :put(:with_note(rng.chance(0.5))),
    :put(:another_plans),
    :put(:shopping_list),
    :remove_file,
  ]
  if rng.chance(0.5) { :save } else { others[rng.below(others.size)] }
}

fn Contents.bytes(self) -> List<u8> {
  match self {
    :cards_on(sensor) => cards_of(kitchen(sensor))
    :with_note(is_late) => with_note(cards_of(kitchen()), if is_late { "At 9" } else { "At 8" })
    :another_plans => cards_of(Plan.new())
    :shopping_list => copy "shopping list".bytes
  }
}

// A model of what `s` may replace, as README.md gives it. It goes by what the crew knows: the
// plan's sensor, what this run last saved, and in `warned_of` what the last key was refused for.
data Crew { sensor: Size = 0, last_saved: Contents? = none, warned_of: Contents? = none }

// Presses s, checks the screen, and returns what the file should now hold.
fn Crew.save(edit self, there: Contents?) -> Contents? {
  (now, confirmed) = (Contents.cards_on(plan.Sensor.all[@sensor]), @warned_of.take())
  screen = press("s")
  if there == :shopping_list {
    expect screen.contains("Cards not saved: kitchen.txt holds something other than cards.")
    return there
  }

  if there is none
      or there == @last_saved
      or there == :cards_on(:full_frame)
      or there == now
      or there == confirmed {
    expect screen.contains("Saved the cards in kitchen.txt.")
    @last_saved = now
    return now
  }

  expect asks_again(screen)
  @warned_of = there
  there
}

test "s replaces the plan's own cards at once, other cards if confirmed, and nothing else" (
  seed: u64,
) {
  set_time_limit(120s)
  open_kitchen()
  _ = run_with(() => {
    var rng = random.new(seed), crew = Crew {}, there: Contents? = none
    _ = press("v")
    for _ in 0..40 {
      match any_cards_step(edit rng) {
        :save => there = crew.save(there)
        :other_key => {
          _ = press(down)
          crew.warned_of = none
        }
        :next_sensor => {
          _ = press("{escape}bv")
          (crew.sensor, crew.warned_of) = ((crew.sensor + 1) % 3, none)
        }
        :put(contents) => (Fs.files["kitchen.txt"], there) = (contents.bytes(), contents)
        :remove_file => {
          _ = Fs.files.swap_remove("kitchen.txt")
          there = none
        }
      }

      expect Fs.files.get("kitchen.txt") == there?.bytes()
    }

    _ = press("qq")
  })
}

test "any key between the two presses makes s start over" {
  open_kitchen()
  Fs.files["kitchen.txt"] = cards_of(Plan.new())
  key = each(down, "\t", "S", "z", "vv", "\x0c", "\x13", "\x1b[15~", "\x1b[200~s\x1b[201~")
  _ = run_with(() => {
    expect asks_again(press("vs")) and not asks_again(press(key)) and asks_again(press("s"))
    expect Fs.files["kitchen.txt"] == cards_of(Plan.new())
    _ = press("qq")
  })
}

test "a resize between the two presses leaves the question open" {
  open_kitchen()
  Fs.files["kitchen.txt"] = cards_of(kitchen()).replace("Ann", "Amy")
  _ = run_with(() => {
    expect asks_again(press("vs"))
    Terminal.after(1ms, 100, 30)
    Signals.after(1ms, :winch)
    screen = press("")
    expect not screen.lines()[29].is_blank() and asks_again(screen)
    expect press("s").contains("Saved the cards in kitchen.txt.")
    _ = press("qq")
  })

  expect Fs.files["kitchen.txt"] == cards_as_printed()
}
