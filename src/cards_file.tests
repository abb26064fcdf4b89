import file_details
import system { FakeDisk, FakeLog }
import tasks
import ./cards { cards_of }
import ./plan_file
import ./sets { kitchen, random_plan }

with Fs, Disk, FileInfo, FileControl = FakeDisk.new(), Log = FakeLog.new()

// This is a run's first save, and the plan is as it was opened.
fn save(plan_name: Setting, found: Review, confirmed: [u8]?) -> Setting {
  var file = CardsFile.new(Frozen.of(found))
  file.save(plan_name, found, confirmed)
}

fn save_kitchen(plan_name: Setting = "kitchen.json", confirmed: [u8]? = none) -> Text {
  copy Str(save(plan_name, Review.of(kitchen()), confirmed))
}

test "the file is named for the plan, with the folder as it was typed" {
  io.make_folders("shoots.old")
  (plan_name, name) = each(
    ("kitchen.json", "kitchen.txt"),
    ("day.2.json", "day.2.txt"),
    ("plan", "plan.txt"),
    ("plan.", "plan.txt"),
    (".plan", ".plan.txt"),
    (".plan.json", ".plan.txt"),
    ("..plan", "..txt"),
    ("shoots.old/plan", "shoots.old/plan.txt"),
    ("shoots.old/.plan", "shoots.old/.plan.txt"),
    ("./shoots.old/./../a b.json", "./shoots.old/./../a b.txt"),
  )
  expect save_kitchen(system.any_setting(plan_name)) == name
  expect Fs.files.size == 1 and io.read(system.any_path(name)) == cards_of(kitchen())
}

test "other cards are replaced once confirmed, whether they were longer or shorter" (seed: u64) {
  other = cards_of(random_plan(seed))
  Fs.files["kitchen.txt"] = other
  expect save_kitchen() fails OtherCards { name: "kitchen.txt", contents: other }
  expect Fs.files["kitchen.txt"] == other
  _ = save_kitchen(confirmed: other)
  expect Fs.files == Map.of_pairs([("kitchen.txt", cards_of(kitchen()))])
}

test "a link to earlier cards is followed" {
  Fs.files["phones/cards.txt"] = cards_of(random_plan(1))
  file_details.make_symlink("phones/cards.txt", "kitchen.txt")
  _ = save_kitchen(confirmed: cards_of(random_plan(1)))
  expect Fs.files == Map.of_pairs([("phones/cards.txt", cards_of(kitchen()))])
}

test "the cards never take the plan's own name, even before it has a file" {
  if each(true, false) { io.save("kitchen.txt", plan_file.encode(kitchen())) }
  before = Fs.files
  expect save_kitchen("kitchen.txt") fails NameTaken.by_plan("kitchen.txt")
  expect Fs.files == before
}

type Occupant =
  | notes
  | cards_with_notes
  | another_plan
  | empty_file
  | folder
  | link_to_plan
  | device

test "anything else that has the name is left alone" {
  io.save("kitchen.json", plan_file.encode(kitchen()))
  match each(Occupant.all) {
    :notes => io.save("kitchen.txt", "shopping list")
    :cards_with_notes => io.save("kitchen.txt", concat([cards_of(kitchen()), "Call at 9\n"]))
    :another_plan => io.save("kitchen.txt", plan_file.encode(random_plan(1)))
    :empty_file => io.save("kitchen.txt", "")
    :folder => io.make_folders("kitchen.txt")
    :link_to_plan => file_details.make_symlink("kitchen.json", "kitchen.txt")
    :device => file_details.make_symlink("/dev/null", "kitchen.txt")
  }

  before = Fs.files
  confirmed = each(none, before.get("kitchen.txt"), before.get("kitchen.json"))
  expect save_kitchen(confirmed: confirmed) fails NameTaken.by_other("kitchen.txt")
  expect Fs.files == before
}

test "a link to a plan that has no file yet isn't followed" {
  file_details.make_symlink("kitchen.json", "kitchen.txt")
  expect save_kitchen() fails io.Error { reason: :exists, .. }
  expect Fs.files.is_empty()
}

test "a disk that fills up keeps the earlier cards whole" {
  Fs.files["kitchen.txt"] = cards_of(random_plan(1))
  Fs.free_bytes = 100
  expect save_kitchen(confirmed: cards_of(random_plan(1))) fails io.Error { reason: :full, .. }
  expect Fs.files == Map.of_pairs([("kitchen.txt", cards_of(random_plan(1)))])
}

test "a save that fails doesn't forget the last one that succeeded" {
  var file = CardsFile.new(Frozen.of(Review.of(kitchen())))
  _ = file.save("kitchen.json", Review.of(random_plan(1)), none)
  Fs.free_bytes = 100
  expect file.save("kitchen.json", Review.of(random_plan(2)), none) fails io.Error { .. }
  Fs.free_bytes = 1_000_000
  _ = file.save("kitchen.json", Review.of(random_plan(3)), none)
  expect Fs.files["kitchen.txt"] == cards_of(random_plan(3))
}

test "of three runs that save cards at once, only one succeeds, and the file has its cards" {
  if each(true, false) { _ = save_kitchen() }
  seeds: [u64; 3] = [1, 2, 3]
  reviews = seeds.map(seed => Review.of(random_plan(seed)))
  written = simulate(only: [], () => tasks.map(reviews, found => {
    _ = save("kitchen.json", found, cards_of(kitchen())) catch e {
      expect e is io.Error(io.Error { reason: :changed | :exists, .. }) | OtherCards(_)
      return []
    }

    cards_of(found.layout)
  }))

  expect Fs.files.keys() == ["kitchen.txt"] and not Fs.files["kitchen.txt"].is_empty()
  expect written.filter(text => not text.is_empty()) == [Fs.files["kitchen.txt"]]
}
