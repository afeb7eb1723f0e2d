// The state of the interface, and what the drafter can do to it. There are no ports here.
import ./checked_list { CheckedList, Entry }
import ./choices { Choice, Choices }
import ./compose
import ./draft { Draft }
import ./page { Page }
import ./pager { Scroll }

pub const failed_check = "The instructions failed their check, which is a bug in this program."

pub type Dialog = phrasings(selected: Size) | find | quit
pub type Notice = news(Text) | warning(Text)

// Asks for the draft to be saved, and for what else is to follow if that works.
pub data Request { exports: Bool = false, quits: Bool = false }

pub type App {
  pub draft: Draft,
  pub page: Page = Page.new(),
  pub instructions_scroll: Scroll = Scroll {},
  pub phrasings_scroll: Scroll = Scroll {},
  pub dialog: Dialog? = none,
  pub notice: Notice? = none,
  pub sought: Text = "",
  pub readonly selected: Size = 0,  // an instruction
  choices: Choices = Choices {},
  pub readonly saved: Frozen<List<Text>>,
  pub readonly has_unexported_choices: Bool = false,

  // Composing waits for a pause in the typing, so what's shown may be for an earlier revision.
  shown: Frozen<CheckedList>? = none,
  shown_revision: Size = 0,
}

pub fn App.new(original: [Text], edited: [Text]) -> App {
  var state = App { draft: Draft.new(original, edited), saved: Frozen.of(copy edited) }
  state.recompose()
  state
}

// Returns the instructions for the text as it is now, or none if they failed their check.
pub fn App.current_list(self) -> CheckedList? {
  compose.compose(@draft.original.value, @draft.edited.value, @choices)
}

// Returns the instructions to show, or none if they failed their check.
pub fn App.entries(self) -> [Entry]? {
  if @shown is some(made) { made.entries[..] } else { none }
}

pub fn App.selected_entry(self) -> read Entry? { (try @entries()).get(@selected) }

pub fn App.has_unsaved_edits(self) -> Bool { @draft.edited.value != @saved.value }

pub fn App.mark_saved(edit self) { @saved = @draft.edited }

pub fn App.mark_exported(edit self) { @has_unexported_choices = false }

pub fn App.is_stale(self) -> Bool { @shown_revision != @draft.revision }

pub fn App.catch_up(edit self) {
  if not @is_stale() { return }
  @recompose()
  @follow_cursor()
}

// Selects an instruction for the cursor's line, if it has one.
pub fn App.follow_cursor(edit self) {
  line = @cursor_line()
  if @selected_entry()?.line == line { return }
  if (@entries() else return).find_where(entry => entry.line == line) is some(found) {
    @selected = found
  }
}

// Selects an instruction, and moves the cursor to its line.
pub fn App.select(edit self, index: Size) {
  @selected = index
  line = @selected_entry()?.line else return
  if line == @cursor_line() { return }
  typed = @draft.typed.value
  @draft.move_to(typed.partition_point(other => other.number <= line) - 1, 0)
}

pub fn App.find_next(edit self) {
  @dialog = none
  if @draft.find(@sought) {
    @follow_cursor()
  } else {
    @notice = :warning("“{@sought}” isn't in the text.")
  }
}

pub fn App.open_phrasings(edit self) {
  @catch_up()
  entry = @selected_entry() else return
  current = entry.offers.find_where(offer => offer.label == entry.text())
  @dialog = :phrasings(current else panic("an instruction's own wording is on offer"))
  @phrasings_scroll = Scroll {}
}

pub fn App.take_offer(edit self, index: Size) {
  entry = @selected_entry() else panic("phrasings are only offered for an instruction")
  (line, choice) = (entry.line, copy entry.offers[index].choice)
  @choices.make(choice)
  @has_unexported_choices = true
  @dialog = none
  @recompose()

  // A new method can change how many instructions there are.
  entries = @entries() else return
  @selected = match choice {
    :wording(_, _) => return

    // Several omissions can share a line, so look for the one that offers the way back.
    :omit_separately(lines, is_separate) => {
      back: Choice = :omit_separately(lines, not is_separate)
      entries.find_where(other => other.offers.any(offer => offer.choice == back))
        else panic("a run and its separate instructions each offer the other")
    }
    else => entries.find_min_by(other => (other.line - line).abs()) else 0
  }
}

fn App.recompose(edit self) {
  @shown = @current_list().map(made => Frozen.of(made))
  @shown_revision = @draft.revision
  @selected = min(@selected, max((@entries()?.size else 0) - 1, 0))
}

fn App.cursor_line(self) -> Size { @draft.typed.value[@draft.cursor().0].number }
