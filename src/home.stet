// The list of a player's own contests.
import server/backend { User }
import ../share/contest { Settings, Stage }
import ./access
import ./names
import ./state { State }

pub data Listing {
  key code: Text,
  settings: Settings,
  stage: Stage,
  round: Int,
  players: List<Text>,
  is_your_move: Bool,
  your_place: Int,
  your_prizes: Int,
}

export query my_contests(user: User, db: State) -> List<Listing> {
  access.own_codes(db, user).filter_map(code => listing(db, user.id, code))
}

pub fn listing(db: State, user_id: Str, code: Str) -> Listing? {
  claim if result is some(listed) { names.all_differ(listed.players) }
  claim if result is some(listed) and access.visible_game(db, user_id, code) is some(shown) {
    listed.players == names.ready_to_draw(db, shown.players.keys())
  }

  game = try access.visible_game(db, user_id, code)
  you = try game.players.get(user_id)
  Listing {
    code,
    settings: game.settings,
    stage: game.stage,
    round: game.round,
    players: names.ready_to_draw(db, game.players.keys()),
    is_your_move: not game.has_finished(you),
    your_place: game.place(you),
    your_prizes: you.prizes,
  }
}
