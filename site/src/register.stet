// The series that's open, which is saved in the browser, and the language that's being worked on.
import storage
import extra/undo
import widgets/toasts
import ./rules/edits { Edit }
import ./rules/looks
import ./rules/series { LanguageId, Series }
import ./rules/series_file
import ./rules/soundness { Fault }
import ./sample/sample

pub const sample_series = sample.hotel_meridian()

// Each step holds a whole series.
var history = undo.History<Series>.new(max_steps: 50)

// Undo would erase what another tab has done, so its history ends there.
live store = storage.slot(
  "series",
  sample_series,
  from_text: read_saved,
  shows_notice: false,
  on.outside_change: @history.clear(),
)

// The series as it was last saved to a file.
var filed: Series? = none

live last_language = storage.slot("language", LanguageId(0))

// Each tab keeps to its own language, and a new one starts in the one that was chosen last.
var chosen_language = @last_language.value

pub live series = @store.value
pub live language = @series.language(@chosen_language) else @series.languages[0]
pub live awaiting_a_look = looks.awaiting_a_look(@series)
pub live is_unreadable = @store.is_unreadable
pub live is_unsaved = @store.has_failed and @series != @filed
pub live can_undo = @history.can_undo()
pub live can_redo = @history.can_redo()

fn read_saved(text: Str) -> Series? {
  series_file.read(text) catch _ { return none }
}

pub fn choose_language(id: LanguageId) {
  @chosen_language = id
  @last_language.set(id)
}

// Ids are random, so that a form can have one before it's saved, whatever other tabs are adding.
pub fn new_id() -> Int { Random.below(1 << 48) }

// Makes an edit as one step for Undo.
pub fn make(change: Edit) fails Fault {
  before = @store.change(saved => {
    after = edits.applied(saved, change)
    replace(edit saved, after)
  })

  if before != @series { @history.record(before) }
}

// Makes an edit that has no form in which to show a refusal.
pub fn attempt(change: Edit, refusal: Str) {
  make(change) catch fault { toasts.show("{refusal} {fault.message}", kind: :error) }
}

pub fn save_file() {
  contents = series_file.write(@series)
  Files.download(Files.from_bytes("{@series.title}.json", "application/json", contents))
  @filed = @series
}

pub fn go_back() {
  var version = copy @series
  if @history.undo(edit version) { @store.set(version) }
}

pub fn go_forward() {
  var version = copy @series
  if @history.redo(edit version) { @store.set(version) }
}
