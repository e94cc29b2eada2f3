// The list of a player's own contests.
import server/backend { User }
import ../share/contest { Settings, Stage }
import ./access
import ./account
import ./state { State }

pub data Listing {
  key code: Text,
  settings: Settings,
  stage: Stage,
  round: Int,
  players: List<Text>,
}

export query my_contests(user: User, db: State) -> List<Listing> {
  access.own_codes(db, user).filter_map(code => {
    game = try access.visible_game(db, user.id, code)
    Listing {
      code,
      settings: game.settings,
      stage: game.stage,
      round: game.round,
      players: game.players.keys().map(id => account.name_of(db, id)),
    }
  })
}
