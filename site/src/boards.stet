// What the screens work out from a board.
import ../../share/typed_text
import ../../src/board { Board, Entry, Seat }

pub fn title(board: Board) -> Text { typed_text.cleaned_and_isolated(board.settings.title) }

// It's none for someone who is looking at a lobby that they haven't joined.
pub fn own_seat(board: Board) -> Seat? { board.seats.first_where(seat => seat.is_you) }

pub fn seat_of(board: Board, id: Str) -> Seat {
  board.seats.first_where(seat => seat.id == id)
    else panic("nobody leaves a contest that has started")
}

// How far a shout ran ahead of its tray, as far as the viewer knows.
pub fn bluff_of(entry: Entry) -> Int {
  if (entry.shout, entry.count) is (some(shout), some(count)) { max(shout - count, 0) } else { 0 }
}

// The last shout that the viewer knows of.
pub fn latest_shout(seat: Seat) -> Int? { seat.entries.filter_map(entry => entry.shout).last() }

// This is only for a seat whose every count the viewer may know.
pub fn count_after(seat: Seat, round: Int) -> Int {
  seat.entries.filter(entry => entry.round <= round).filter_map(entry => entry.count).last() else 0
}

pub fn has_drawn(you: Seat) -> Bool { you.entries.last()?.count is not none }

// Gives "Ann", "Ann and Bo" or "Ann, Bo and Cy".
pub fn names_of(seats: [Seat]) -> Text {
  names = seats.map(seat => copy seat.name)
  if names.size <= 1 { return names.join("") }
  "{names[..names.size - 1].join(", ")} and {names[names.size - 1]}"
}

// An avatar would take a number's bracket for an initial. That's so whether the table added the
// number or the player typed it, so this goes by the seat's name, and not by the account's.
pub fn unnumbered_name(seat: Seat) -> Text { without_numbers(typed_text.cleaned(seat.name)) }

// At a table, each number has one digit.
fn without_numbers(name: Str) -> Text {
  var end = name.size
  while end > 4 and name.bytes[end - 4..end] is [' ', '(', '2'..='9', ')'] { end -= 4 }
  name[..end]
}

expect without_numbers("Zoë (2) (3)") == "Zoë"
expect without_numbers("Sam (Jr)") == "Sam (Jr)"
