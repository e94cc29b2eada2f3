// What the screens work out from a board.
import ../../src/board { Board, Seat }

// It's none for someone who is looking at a lobby that they haven't joined.
pub fn own_seat(board: Board) -> Seat? { board.seats.first_where(seat => seat.is_you) }
