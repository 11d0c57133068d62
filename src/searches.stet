// Finds the calls that match a head's `search`. phrase.stet says what counts as a match.
import error
import sql { Row }
import time { Date }
import server/db { Tx }
import server/row_ids { Id }
import ./access { CrewCalls, Head }
import ./phrase { Phrase }

// `offset_minutes` isn't searched. The calls are read in pages, in the order of the index
// crew_call_by_time, and a page's rows have to hold each column that they're sorted by.
data Texts is Row { id: Id<CrewCalls>, name: Text, role: Text, location: Text, offset_minutes: Int }

// Returns the ids of the department's calls on `date` that have `part` in one of their texts.
// Fails with 400 if it has a NUL, as a text that's sent to the database does.
pub fn matching_calls(edit tx: Tx, head: Head, date: Date, part: Str) -> List<Id<CrewCalls>> {
  if part.has('\0') {
    fail error.with_field(error.bad_request("can't have a NUL"), "search")
  }

  phrase = Phrase(part)
  calls = access.crew_calls(head).read_only().where("date = {date}")
  var ids = List<Id<CrewCalls>>(), wanted = db.PageRequest { limit: 500 }

  // A full day of long texts can take most of a second. Other requests run between its pages.
  loop {
    page = tx.page<Texts>(calls, "offset_minutes, name, id", wanted)
    ids.append(page.items.filter(call => call.has(phrase)).map(call => call.id))
    wanted.after = page.next else return ids
  }
}

fn Texts.has(self, phrase: Phrase) -> Bool {
  phrase.is_in(@name) or phrase.is_in(@role) or phrase.is_in(@location)
}
