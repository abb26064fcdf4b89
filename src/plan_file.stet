// Loads a plan from its file, and saves it there, or failing that beside it.
import file_changes { Snapshot }
import io
import json
import ./plan { Plan }

// What the file held when this program last read or wrote it. A missing file holds an empty room.
pub type PlanFile { pub readonly saved: Plan, contents: Snapshot }

pub fn PlanFile.load(path: Path) -> PlanFile {
  contents = file_changes.snapshot(path)
  saved = if contents.bytes is some(bytes) { json.decode_saved<Plan>(bytes) } else { Plan.new() }
  PlanFile { saved, contents }
}

pub fn PlanFile.is_missing(self) -> Bool { @contents.bytes is none }

// Fails, and leaves the file alone, if another program has changed it.
pub fn PlanFile.save(edit self, path: Path, layout: Plan) {
  // A plan counts as saved only once it has been written, so a save that failed is tried again.
  claim if fails { self == old self } else { @saved == layout }
  claim if succeeds and layout != old @saved {
    Snapshot.replace_if_unchanged returned _ and @contents.bytes == encode(layout).bytes
  }

  // Even with nothing new to write, it doesn't take for granted that the file still has the plan.
  claim if succeeds {
    Snapshot.replace_if_unchanged returned _
      or any file_changes.snapshot returned found { found == @contents }
  }

  // The file is only written on the condition that it holds what this program last saw there.
  claim never uses files except [Snapshot.replace_if_unchanged, file_changes.snapshot]
  claim before Snapshot.replace_if_unchanged(expected, _, written, _) {
    expected == old @contents and written == encode(layout).bytes
  }

  if layout == @saved {
    if file_changes.snapshot(path) != @contents { fail io.error(path, :changed) }
    return
  }

  text = encode(layout)
  @contents.replace_if_unchanged(path, text)
  (@saved, @contents) = (layout, Snapshot { bytes: text.into_bytes() })
}

// Writes the plan to the first of PATH.unsaved-1, PATH.unsaved-2 and so on that's free, and returns
// that name.
pub fn rescue(path: Path, layout: Plan) -> Path {
  // It only writes by the call that refuses a name that's taken.
  claim never uses files except [io.save_new]
  claim if succeeds {
    any io.save_new(name, written, _) returned _ {
      name.bytes == result.bytes and written == encode(layout).bytes
    }
  }

  text = encode(layout)
  var number = 0
  loop {
    number += 1
    name: Path = "{path}.unsaved-{number}"
    io.save_new(name, text) catch io.Error { reason: :exists, .. } { continue }
    return name
  }
}

pub fn encode(layout: Plan) -> Text { json.pretty(json.encode(layout)) + "\n" }
