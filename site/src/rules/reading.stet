// What can be made of the text that the browser has kept.
import json
import ./logbook { Logbook }

pub data Reading { book: Logbook, is_damaged: Bool }

// `inherited` is what an earlier version of the page kept. It stands in while there's no `text`, or
// none that can be read.
pub fn read(text: Text?, inherited: Text?) -> Reading {
  if book_in(text) is some(book) { return Reading { book, is_damaged: false } }
  Reading { book: book_in(inherited) else Logbook(), is_damaged: text is not none }
}

fn book_in(text: Text?) -> Logbook? { json.try_decode<Logbook>(try text) }
