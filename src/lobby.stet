// What people do in a lobby. game/seating.stet decides whether they may.
import calls { Edit }
import server/backend { Tx }
import ../share/contest { Settings }
import ./access
import ./state { State }

export mutation join(edit db: State, edit tx: Tx, code: Text) {
  access.change_game(edit db, tx.user_id, code, game => game.join(tx.user_id))
}

export mutation unseat(edit db: State, edit tx: Tx, code: Text, player_id: Text) {
  access.change_game(edit db, tx.user_id, code, game => game.unseat(tx.user_id, player_id))
}

export mutation let_back_in(edit db: State, edit tx: Tx, code: Text, player_id: Text) {
  access.change_game(edit db, tx.user_id, code, game => game.let_back_in(tx.user_id, player_id))
}

export mutation change_settings(
  edit db: State,
  edit tx: Tx,
  code: Text,
  change: Edit<Settings>,
) -> Settings {
  settings = change.over(access.hosted_lobby(db, tx.user_id, code).settings)
  access.change_game(edit db, tx.user_id, code, game => game.change_settings(tx.user_id, settings))
  settings
}

export mutation start(edit db: State, edit tx: Tx, code: Text, player_ids: List<Text>) {
  access.change_game(edit db, tx.user_id, code, game => game.start(tx.user_id, player_ids))
}

export mutation call_off(edit db: State, edit tx: Tx, code: Text) {
  _ = access.hosted_lobby(db, tx.user_id, code)
  db.games.remove(code)
}
