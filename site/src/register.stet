// The series that's open, which is saved in the browser, and the language that's being worked on.
import json
import storage
import extra/undo
import ./rules/series { LanguageId, Series }
import ./rules/soundness
import ./sample/sample

const sample_series = sample.hotel_meridian()

// Each step holds a whole series.
var history = undo.History<Series>.new(max_steps: 50)

// Undo would erase what another tab has done, so its history ends there.
live store =
  storage.slot("series", sample_series, from_text: read_saved, on.outside_change: @history.clear())

live chosen_language = storage.slot("language", LanguageId(0))

pub live series = @store.value
pub live language = @series.language(@chosen_language.value) else @series.languages[0]

fn read_saved(text: Str) -> Series? {
  saved = try json.try_decode<Series>(text)
  soundness.check(saved) catch _ { return none }
  saved
}

pub fn choose_language(id: LanguageId) { @chosen_language.set(id) }
