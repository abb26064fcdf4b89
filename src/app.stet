// The state of the interface.
import ./cards
import ./cards_save { CardsSave }
import ./editor { Change, Editor }
import ./plan { Plan }
import ./review { Review }

pub type Mode = arranging | naming | sizing_room | reading_cards(lines: List<Text>) | reading_help

pub type App {
  pub readonly editor: Editor,
  // This is kept because the screen is drawn several times for each key.
  pub readonly review: Frozen<Review>,
  pub mode: Mode = :arranging,
  pub typed_name: Text = "",
  // Why the last key did nothing.
  pub notice: Text = "",
  pub save_problem: Text = "",
  pub cards_save: CardsSave = :not_asked,
  pub wants_cards_printed: Bool = false,
}
  // The screen and the cards never describe an earlier version of the plan.
  claim @review.layout == @editor.layout

pub fn App.new(layout: Plan) -> App {
  App { editor: Editor.new(layout), review: Frozen.of(Review.of(layout)) }
}

pub fn App.apply(edit self, change: Change) { @attempt((edit desk) => desk.apply(change)) }
pub fn App.undo(edit self) { @attempt((edit desk) => desk.undo()) }
pub fn App.redo(edit self) { @attempt((edit desk) => desk.redo()) }
pub fn App.select_next(edit self, step: Int) { @editor.select_next(step) }

fn App.attempt(edit self, action: fn(edit Editor) fails plan.Refusal) {
  @notice.clear()
  action(edit @editor) catch refusal { @notice = refusal.message }
  if @review.layout != @editor.layout { @review = Frozen.of(Review.of(@editor.layout)) }
}

pub fn App.start_naming(edit self) {
  if @editor.selected is none { return @notice.add(plan.Refusal.nothing_selected.message) }
  (@mode, @typed_name) = (:naming, "")
}

// The question stays open if the name is refused.
pub fn App.finish_naming(edit self) {
  if not @typed_name.is_empty() { @apply(:alter(:rename(@typed_name))) }
  if @notice.is_empty() { @mode = :arranging }
}

pub fn App.show_cards(edit self) {
  printed = cards.all(@review)
  @mode = :reading_cards(printed.lines().map(line => "{line}"))
}
