// Saves the setup cards to a text file beside the plan.
import file_changes { Snapshot }
import io
import system { Setting }
import ./cards { printout }
import ./recognition
import ./review { Review }

// The cards' name belongs to something that they must never replace.
pub type NameTaken = by_plan(name: Text) | by_other(name: Text)

pub NameTaken is Shown {
  fn text(self) -> Text {
    match self {
      :by_plan(name) => "{name} is the plan's own file."
      :by_other(name) => "{name} holds something other than cards."
    }
  }
}

// The file has cards that aren't the plan's own, which are replaced only once that's confirmed.
pub data OtherCards { name: Text, contents: List<u8> }

// A file can't tell whose cards it holds, so this run knows its own by what they say.
pub type CardsFile { opened: Frozen<Review>, last_saved: List<u8>? = none }

pub fn CardsFile.new(opened: Frozen<Review>) -> CardsFile { CardsFile { opened } }

// Writes the cards' printout, and returns the name of their file. `confirmed` is what the file held
// when the crew was asked, if they've agreed to replace that.
pub fn CardsFile.save(edit self, plan_name: Setting, found: Review, confirmed: [u8]?) -> Setting {
  // It's `write` that decides what may be replaced, and it's told the truth.
  claim never uses files except [CardsFile.write]
  claim before CardsFile.write(file, _, text, agreed) {
    identical(file, old self) and text == printout(found) and agreed == confirmed
  }

  claim if succeeds {
    any CardsFile.write(_, name, _, _) returned _ { path_of(name).bytes == path_of(result).bytes }
  }

  // Nothing else comes to count as the plan's own.
  claim identical(@opened, old @opened)
  claim if succeeds { @last_saved == printout(found).bytes } else { @last_saved == old @last_saved }

  name = plan_name.with_extension("txt") else fail io.error(path_of(plan_name), :invalid)

  // This goes by the name, since a new plan has no file until it's changed.
  if name == plan_name { fail NameTaken.by_plan(copy Str(name)) }

  text = printout(found)
  @write(name, text, confirmed)
  @last_saved = text.into_bytes()
  name
}

// `text` is the plan's cards now.
fn CardsFile.write(self, name: Setting, text: Str, confirmed: [u8]?) {
  claim if succeeds {
    any io.save_new(to, written, _) returned _ {
      to.bytes == path_of(name).bytes and written == text.bytes
    }
      or any Snapshot.replace_if_unchanged(_, to, written, _) returned _ {
        to.bytes == path_of(name).bytes and written == text.bytes
      }
  }

  // It writes only to a free name, or on the condition that the file still has the cards it had.
  claim never uses files except [
    io.stat,
    file_changes.snapshot,
    io.save_new,
    Snapshot.replace_if_unchanged,
  ]

  // Unless it's confirmed, only the plan's own unedited cards are replaced.
  claim before Snapshot.replace_if_unchanged(expected, _, _, _) {
    if expected.bytes is some(bytes) {
      bytes == @last_saved
        or bytes == printout(@opened).bytes
        or bytes == text.bytes
        or bytes == confirmed and recognition.looks_like_cards(bytes)
    }
  }

  path = path_of(name)
  there = io.stat(path) else return io.save_new(path, text)

  // Reading a named pipe would hold up the screen for good.
  if there.kind is not :file { fail NameTaken.by_other(copy Str(name)) }

  earlier = file_changes.snapshot(path)
  if earlier.bytes is some(bytes) and not @is_own(bytes, text) {
    if not recognition.looks_like_cards(bytes) { fail NameTaken.by_other(copy Str(name)) }
    if bytes != confirmed { fail OtherCards { name: copy Str(name), contents: bytes } }
  }

  earlier.replace_if_unchanged(path, text)
}

fn CardsFile.is_own(self, contents: [u8], text: Str) -> Bool {
  contents == @last_saved or contents == text.bytes or contents == printout(@opened).bytes
}

fn path_of(name: Setting) -> Path { "{name}" }
