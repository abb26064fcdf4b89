// Loads a plan from its file, and saves it there.
import file_changes { Snapshot }
import json
import ./plan { Plan }

// What the file held when this program last read or wrote it. A missing file holds an empty room.
pub type PlanFile { pub readonly saved: Plan, contents: Snapshot }

pub fn PlanFile.load(path: Path) -> PlanFile {
  contents = file_changes.snapshot(path)
  saved = if contents.bytes is some(bytes) { json.decode_saved<Plan>(bytes) } else { Plan.new() }
  PlanFile { saved, contents }
}

pub fn PlanFile.is_missing(self) -> Bool { @contents.bytes is none }

// Fails, and leaves the file alone, if another program has changed it.
pub fn PlanFile.save(edit self, path: Path, layout: Plan) {
  if layout == @saved { return }

  text = encode(layout)
  @contents.replace_if_unchanged(path, text)
  (@saved, @contents) = (layout, Snapshot { bytes: text.into_bytes() })
}

pub fn encode(layout: Plan) -> Text { json.pretty(json.encode(layout)) + "\n" }
