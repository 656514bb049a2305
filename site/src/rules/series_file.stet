// A series as JSON, for the browser's storage and for a file to pass around the team.
import json
import ./series { Name, Series }
import ./soundness
import ./spotting
import ./wholeness_promises

pub data Unreadable { reason: Text }

pub fn write(series: Series) -> Text { json.encode(series) }

pub fn read(text: Str) -> Series fails Unreadable {
  claim if succeeds { wholeness_promises.is_whole(result) }

  var series = json.try_decode<Series>(text)
    else fail Unreadable { reason: "It isn't a series that this page saved." }
  for edit name in series.names { drop_bare_phrases(edit name) }
  soundness.check(series) catch fault {
    fail Unreadable { reason: "It's damaged. {fault.message}" }
  }

  series
}

// An older series may list a name as its own harmless phrase, if the two are spaced differently.
// That would excuse the name everywhere.
fn drop_bare_phrases(edit name: Name) {
  for language in name.harmless.keys() {
    spelling = name.spelled_in(language)
    name.harmless[language].retain(phrase => not spotting.are_alike(phrase, spelling))
  }
}
