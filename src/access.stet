// Who may open a saved contest. The rows are private, so queries and mutations have to get them
// from here.
import server/backend { User }
import server/private_rows
import ./game { Game }
import ./state { State }

// Returns the contest if the user plays in it. A lobby is open to anyone who knows its code.
pub fn visible_game(db: State, user_id: Str, code: Str) -> Game? {
  claim if result is some(shown) { shown.players.has(user_id) or shown.stage is :lobby }

  stored = try db.games.get(code)
  found = try stored.read(private_rows.read_as(stored.owner))
  if found.players.has(user_id) or found.stage is :lobby { found } else { none }
}

// The codes of the contests that the user has a seat in, newest first.
pub fn own_codes(db: State, user: User) -> List<Text> {
  db.games.all_by(it => it.player).under(user.id).reversed().keys()
}
