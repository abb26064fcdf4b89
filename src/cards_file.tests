import file_details
import system { FakeDisk, FakeLog }
import tasks
import ./plan_file
import ./sets { kitchen, random_plan }
import ./plan

with Fs, Disk, FileInfo, FileControl = FakeDisk.new(), Log = FakeLog.new()

fn printout(layout: plan.Plan) -> List<u8> { "{cards.all(Review.of(layout))}\n".into_bytes() }

fn save_kitchen(plan_name: Setting = "kitchen.json") -> Text {
  copy Str(save(plan_name, Review.of(kitchen())))
}

test "the file is named for the plan, with the folder as it was typed" {
  io.make_folders("shoots.old")
  (plan_name, name) = each(
    ("kitchen.json", "kitchen.txt"),
    ("day.2.json", "day.2.txt"),
    ("plan", "plan.txt"),
    ("plan.", "plan.txt"),
    (".plan", ".plan.txt"),
    (".plan.json", ".plan.txt"),
    ("..plan", "..txt"),
    ("shoots.old/plan", "shoots.old/plan.txt"),
    ("shoots.old/.plan", "shoots.old/.plan.txt"),
    ("./shoots.old/./../a b.json", "./shoots.old/./../a b.txt"),
  )
  expect save_kitchen(system.any_setting(plan_name)) == name
  expect Fs.files.size == 1 and io.read(system.any_path(name)) == printout(kitchen())
}

test "earlier cards are replaced, whether they were longer or shorter" (seed: u64) {
  Fs.files["kitchen.txt"] = printout(random_plan(seed))
  _ = save_kitchen()
  expect Fs.files == Map.of_pairs([("kitchen.txt", printout(kitchen()))])
}

test "a link to earlier cards is followed" {
  Fs.files["phones/cards.txt"] = printout(random_plan(1))
  file_details.make_symlink("phones/cards.txt", "kitchen.txt")
  _ = save_kitchen()
  expect Fs.files == Map.of_pairs([("phones/cards.txt", printout(kitchen()))])
}

test "the cards never take the plan's own name, even before it has a file" {
  if each(true, false) { io.save("kitchen.txt", plan_file.encode(kitchen())) }
  before = Fs.files
  expect save_kitchen("kitchen.txt") fails NameTaken.by_plan("kitchen.txt")
  expect Fs.files == before
}

type Occupant =
  | notes
  | cards_with_notes
  | another_plan
  | empty_file
  | folder
  | link_to_plan
  | device

test "anything else that has the name is left alone" {
  io.save("kitchen.json", plan_file.encode(kitchen()))
  match each(Occupant.all) {
    :notes => io.save("kitchen.txt", "shopping list")
    :cards_with_notes => io.save("kitchen.txt", concat([printout(kitchen()), "Call at 9\n"]))
    :another_plan => io.save("kitchen.txt", plan_file.encode(random_plan(1)))
    :empty_file => io.save("kitchen.txt", "")
    :folder => io.make_folders("kitchen.txt")
    :link_to_plan => file_details.make_symlink("kitchen.json", "kitchen.txt")
    :device => file_details.make_symlink("/dev/null", "kitchen.txt")
  }

  before = Fs.files
  expect save_kitchen() fails NameTaken.by_other("kitchen.txt")
  expect Fs.files == before
}

test "a link to a plan that has no file yet isn't followed" {
  file_details.make_symlink("kitchen.json", "kitchen.txt")
  expect save_kitchen() fails io.Error { reason: :exists, .. }
  expect Fs.files.is_empty()
}

test "a disk that fills up keeps the earlier cards whole" {
  Fs.files["kitchen.txt"] = printout(random_plan(1))
  Fs.free_bytes = 100
  expect save_kitchen() fails io.Error { reason: :full, .. }
  expect Fs.files == Map.of_pairs([("kitchen.txt", printout(random_plan(1)))])
}

test "of three runs that save cards at once, one that succeeds has its cards in the file" {
  if each(true, false) { _ = save_kitchen() }
  seeds: [u64; 3] = [1, 2, 3]
  reviews = seeds.map(seed => Review.of(random_plan(seed)))
  written = simulate(only: [], () => tasks.map(reviews, found => {
    _ = save("kitchen.json", found) catch io.Error { reason: :changed | :exists, .. } { return [] }
    "{cards.all(found)}\n".into_bytes()
  }))

  expect Fs.files.keys() == ["kitchen.txt"] and not Fs.files["kitchen.txt"].is_empty()
  expect written.has(Fs.files["kitchen.txt"])
}
