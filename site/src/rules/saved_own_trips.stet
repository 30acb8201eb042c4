// How the player's own trips are kept in the browser, and what can be made of a damaged logbook.
import json { Json, RawJson }
import ./logbook { Logbook }
import ./road { RoadNumber }
import ./trip { Move }

pub const logbook_key = "logbook"

pub type Loss = nothing | trips(Int) | everything

pub data Reading { book: Logbook, loss: Loss }

pub fn intact(take book: Logbook) -> Reading { Reading { book, loss: :nothing } }

// `inherited` is what the oldest version of the page kept. It stands in while there's no `text`, or
// none that can be read.
pub fn read_logbook(text: Text?, inherited: Text?) -> Reading {
  // What the page has saved reads back as it was.
  claim every book: Logbook {
    if text is some(saved) and json.spells(saved, book) {
      result.book == book and result.loss == :nothing
    }
  }

  if text is none { return read_text(inherited) }
  found = read_text(text)
  if found.loss != :everything { return found }
  Reading { book: read_text(inherited).book, loss: :everything }
}

// This is a logbook whose entries have yet to be read.
data RawLogbook is Json { roads: List<RawJson> }

fn read_text(stored: Text?) -> Reading {
  text = stored else return intact(Logbook())
  if json.try_decode<Logbook>(text) is some(book) { return intact(book) }
  entries = json.try_decode<RawLogbook>(text)?.roads
    else return Reading { book: Logbook(), loss: :everything }
  book = book_of(entries.filter_map(it => json.try_decode<(RoadNumber, List<Move>)>(it.text())))
  Reading { book, loss: :trips(entries.size - book.roads.size) }
}

// Damage can leave two entries for one road. The first stands, unless the second carries on from
// it.
fn book_of(trips: [(RoadNumber, List<Move>)]) -> Logbook {
  // Every road is kept, with the moves of one of its own entries, and no road is made up.
  claim every trip in trips { result.roads.has(trip.0) }
  claim every number, moves in result.roads { trips.has((number, moves)) }

  var book = Logbook()
  for (number, moves) in trips {
    if moves.starts_with(book.roads.get(number) else []) { book.carry_on(number, moves) }
  }

  book
}
