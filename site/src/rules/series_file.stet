// A series as JSON, for the browser's storage and for a file to pass around the team.
import json
import ./series { Series }
import ./soundness
import ./wholeness

pub data Unreadable { reason: Text }

pub fn write(series: Series) -> Text { json.encode(series) }

pub fn read(text: Str) -> Series fails Unreadable {
  claim if succeeds { wholeness.is_whole(result) }

  series = json.try_decode<Series>(text)
    else fail Unreadable { reason: "It isn't a series that this page saved." }
  soundness.check(series) catch fault {
    fail Unreadable { reason: "It's damaged. {fault.message}" }
  }

  series
}
