// What `s` does at the cards. Other cards are in the way of a first `s`, which asks about them, and
// only a second `s` in a row replaces them.
import system { Setting }
import ./cards_file { CardsFile, OtherCards }
import ./review { Review }

// How far the last key has got with saving the cards.
pub type CardsSave =
  | not_asked
  | asked(confirmed: List<u8>?)
  | saved(name: Text)
  | needs_confirming(OtherCards)
  | failed(reason: Text)

// This has to be told of every key, since any but `s` starts over.
pub fn CardsSave.after_key(take self, is_save_key: Bool) -> CardsSave {
  if not is_save_key { return :not_asked }
  :asked(if self is :needs_confirming(other) { other.contents } else { none })
}

// Does nothing unless a save has been asked for.
pub fn CardsSave.carry_out(edit self, edit file: CardsFile, plan_name: Setting, found: Review) {
  :asked(confirmed) = self else return
  name = file.save(plan_name, found, confirmed) catch e {
    self = if e is OtherCards(other) { :needs_confirming(other) } else { :failed("{e}") }
    return
  }

  self = :saved("{name}")
}

// What to tell the crew, if anything.
pub fn CardsSave.message(self) -> Text? {
  match self {
    :not_asked | :asked(_) => none
    :saved(name) => "Saved the cards in {name}."
    :needs_confirming(other) =>
      "Cards not saved: {other.name} has other cards. Press s again to replace them."
    :failed(reason) => "Cards not saved: {reason}"
  }
}
