import system { FakeDisk, FakeLog }
import tasks
import ./sets { kitchen, random_plan }

with Fs, Disk, FileInfo, FileControl = FakeDisk.new(), Log = FakeLog.new()

test "any plan reads back as it was saved" (seed: u64) {
  var file = PlanFile.load("plan.json")
  file.save("plan.json", random_plan(seed))
  expect PlanFile.load("plan.json").saved == random_plan(seed)
}

test "of two runs on one file, the second doesn't overwrite the first's work" {
  var first = PlanFile.load("plan.json"), second = PlanFile.load("plan.json")
  first.save("plan.json", kitchen())
  expect second.save("plan.json", random_plan(1)) fails io.Error { reason: :changed, .. }
  expect PlanFile.load("plan.json").saved == kitchen()
}

test "of three runs that save at once, exactly one succeeds, and the file has its plan" {
  loaded = PlanFile.load("plan.json")
  seeds: [u64; 3] = [1, 2, 3]
  saved = simulate(only: [], () => tasks.map(seeds, seed => {
    var file = copy loaded
    file.save("plan.json", random_plan(seed)) catch io.Error { reason: :changed, .. } {}
    file.saved
  }))

  expect saved.filter(layout => layout != loaded.saved) == [PlanFile.load("plan.json").saved]
}

test "three runs that rescue their plans at once each get a file of their own" {
  seeds: [u64; 3] = [1, 2, 3]
  names =
    simulate(only: [], () => tasks.map(seeds, seed => { rescue("plan.json", random_plan(seed)) }))

  expect names.map(name => PlanFile.load(name).saved) == seeds.map(seed => random_plan(seed))
  expect Fs.files.keys().sorted() == seeds.map(number => "plan.json.unsaved-{number}")
}
