// Starting, stopping and the command line.
import ./cards { cards_of }
import ./sets { kitchen }

with main

test "q quits, and the terminal is put back" {
  code = run_with(() => {
    expect press("p").contains("speaker")
    _ = press("q")
  })

  expect code == 0 and Terminal.mode is :normal
}

test "Ctrl-C isn't a success" { expect run_on("\x03") == 130 }

test "the terminal is put back after SIGTERM" {
  _ = run_with(() => leave(:sigterm))
  expect Terminal.mode is :normal and Signals.exit_signal == :term
}

test "it says so if there's no terminal" {
  Terminal.attached = false
  expect main() == 1 and Log.lines.any(line => line.contains("can't use the terminal"))
}

test "a second file, or an unknown option, is refused with code 2" {
  (arguments, reason): (List<Text>, Str) =
    each((["a.json", "b.json"], "too many arguments"), (["--nope"], "unknown option --nope"))
  Env.arguments = arguments
  expect main() == 2 and Stdout.out.is_empty()
  expect Log.lines.size == 1 and Log.lines[0].contains(reason)
}

test "--cards prints the cards with no terminal, but not for a missing file" {
  Terminal.attached = false
  Env.arguments = ["kitchen.json", "--cards"]
  expect main() == 1 and Stdout.out.is_empty()

  Fs.files["kitchen.json"] = plan_file.encode(kitchen()).into_bytes()
  expect main() == 0 and Stdout.out == cards_of(kitchen())
}

test "the cards can be printed from the screen, and the plan is still saved" {
  expect run_on("pcvp") == 0 and saved_names() == "Person 1, Camera 1"
  expect Stdout.out.ends_with(cards_of(PlanFile.load("plan.json").saved))
}

test "the example in README.md mends the kitchen and saves its cards" {
  (shift_down, shift_right) = ("\x1b[1;2B", "\x1b[1;2C")
  open_kitchen("tmp/kitchen.json")
  code = run_with(() => {
    opened = press("")
    expect opened.count("✗") == 2 and opened.contains("Lamp 1 in Mirror 1")
    expect press("\t\t{shift_down.repeat(4)}{shift_right}fff").count("✓") == 3
    expect not press("{"\t".repeat(5)}x").contains("Gear")
    expect press("vs").contains("Saved the cards in tmp/kitchen.txt.")
    _ = press("qq")
  })

  saved = Fs.files["tmp/kitchen.txt"]
  expect code == 0 and saved == cards_as_printed() and not saved.contains("Watch out")
  expect saved.contains("- Ben, 2.51 m away, looks left, medium close-up (1.06 m across)")
}
