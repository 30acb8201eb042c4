// One tab's copy of the logbook, which runs ahead of the saved one while storage is full.
import ./logbook { Logbook }
import ./saved_own_trips { Reading, intact }
import ./road { RoadNumber }
import ./trip { Move, begins_with }

// `saved` is what the browser had when this tab last looked.
pub type Journal { pub readonly book: Logbook, pub readonly saved: Reading }
  claim @book.grew_from(@saved.book)

  // Only another tab's save can take back a move.
  claim every method except [catch_up] { @book.grew_from(old @book) }

pub fn Journal.new(take saved: Reading) -> Journal {
  claim result.book == saved.book and result.saved == saved

  Journal { book: saved.book, saved }
}

pub fn Journal.begin(edit self, number: RoadNumber) { @book.begin(number) }

pub fn Journal.record(edit self, number: RoadNumber, move: Move) { @book.record(number, move) }

pub fn Journal.has_unsaved_moves(self) -> Bool { @book != @saved.book }

pub fn Journal.mark_saved(edit self) { @saved = intact(@book) }

// Takes in what the browser has now, and keeps every move of this tab's that doesn't clash with it.
pub fn Journal.catch_up(edit self, latest: Reading) {
  // No saved trip is lost or turned back.
  claim @saved == latest and @book.grew_from(latest.book)

  // If another tab has moved on a road, its trip stands. Any other is as this tab had it.
  claim every number, mine in old @book.roads {
    @book.roads.get(number)
      == if has_gone_on(number, old @saved.book, latest.book) {
        latest.book.roads.get(number)
      } else {
        some(mine)
      }
  }

  claim every number, moves in @book.roads {
    (old @book).roads.has(number) or latest.book.roads.get(number) == moves
  }

  var merged = latest.book
  for number, mine in @book.roads {
    if not has_gone_on(number, @saved.book, latest.book) { merged.carry_on(number, mine) }
  }

  self = Journal { book: merged, saved: latest }
}

// Whether the later logbook has a move on this road that the earlier one hasn't.
fn has_gone_on(number: RoadNumber, earlier: Logbook, later: Logbook) -> Bool {
  spec before = earlier.roads.get(number) else []
  claim result == (later.roads.get(number) is some(now) and not begins_with(before, now))

  moves = later.roads.get(number) else return false
  known = earlier.roads.get(number) else return not moves.is_empty()
  not known.starts_with(moves)
}
