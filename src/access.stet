// Who may open a saved contest. The rows are private, so queries and mutations have to get them
// from here.
import calls
import server/backend { User }
import server/private_rows { Private }
import ./game { Game }
import ./refusal { Refusal }
import ./state { State }

// Returns the contest if the user plays in it. A lobby is open to anyone who knows its code.
pub fn visible_game(db: State, user_id: Str, code: Str) -> Game? {
  claim if result is some(shown) { shown.players.has(user_id) or shown.stage is :lobby }

  stored = try db.games.get(code)
  found = try stored.read(private_rows.read_as(stored.owner))
  if found.players.has(user_id) or found.stage is :lobby { found } else { none }
}

// A stranger gets the same answer for a contest that has started as for one that never was.
pub fn open_game(db: State, user_id: Str, code: Str) -> Game {
  visible_game(db, user_id, code)
    else fail calls.not_found("No lobby has that code. It may have started, or been called off.")
}

pub fn hosted_lobby(db: State, user_id: Str, code: Str) -> Game {
  game = open_game(db, user_id, code)
  game.check_is_arranging(user_id) catch refusal { fail calls.forbidden(refusal.message) }
  game
}

// Makes a move and saves it, or else tells the player why the contest turned it down.
pub fn change_game(edit db: State, user_id: Str, code: Str, move: fn(edit Game) fails Refusal) {
  var game = open_game(db, user_id, code)
  move(edit game) catch refusal { fail calls.invalid(refusal.message) }
  db.games.put(code, Private(code, game))
}

// The codes of the contests that the user has a seat in, newest first.
pub fn own_codes(db: State, user: User) -> List<Text> {
  db.games.all_by(it => it.player).under(user.id).reversed().keys()
}
