// Saves the setup cards to a text file beside the plan.
import file_changes { Snapshot }
import io
import system { Setting }
import ./cards
import ./review { Review }

// The cards' name belongs to something that they mustn't replace.
pub type NameTaken = by_plan(name: Text) | by_other(name: Text)

pub NameTaken is Shown {
  fn text(self) -> Text {
    match self {
      :by_plan(name) => "{name} is the plan's own file."
      :by_other(name) => "{name} holds something other than cards."
    }
  }
}

// Writes the cards as `--cards` prints them, and returns the name of their file.
pub fn save(plan_name: Setting, found: Review) -> Setting {
  claim never uses files except [write]
  claim if succeeds {
    any write(path, _, text) returned _ {
      path.bytes == path_of(result).bytes and text == "{cards.all(found)}\n"
    }
  }

  name = plan_name.with_extension("txt") else fail io.error(path_of(plan_name), :invalid)

  // This goes by the name, since a new plan has no file until it's changed.
  if name == plan_name { fail NameTaken.by_plan(copy Str(name)) }

  write(path_of(name), name, "{cards.all(found)}\n")
  name
}

fn path_of(name: Setting) -> Path { "{name}" }

// Replaces nothing but earlier cards.
fn write(path: Path, name: Str, text: Str) {
  claim if succeeds {
    any io.save_new(to, written, _) returned _ { to.bytes == path.bytes and written == text.bytes }
      or any Snapshot.replace_if_unchanged(_, to, written, _) returned _ {
        to.bytes == path.bytes and written == text.bytes
      }
  }

  // It writes only to a free name, or on the condition that the file still has the cards it had.
  claim never uses files except [
    io.stat,
    file_changes.snapshot,
    io.save_new,
    Snapshot.replace_if_unchanged,
  ]
  claim before Snapshot.replace_if_unchanged(expected, _, _, _) {
    if expected.bytes is some(bytes) { cards.is_printout(bytes) }
  }

  there = io.stat(path) else return io.save_new(path, text)

  // Reading a named pipe would hold up the screen for good.
  if there.kind is not :file { fail NameTaken.by_other(name) }

  earlier = file_changes.snapshot(path)
  if earlier.bytes is some(bytes) and not cards.is_printout(bytes) { fail NameTaken.by_other(name) }
  earlier.replace_if_unchanged(path, text)
}
