// A contest as one person sees it.
import server/backend { User }
import ../share/contest { Settings, Stage }
import ./access
import ./account
import ./game { Game }
import ./state { State }

pub data Seat { key id: Text, name: Text, is_you: Bool, is_host: Bool }

pub data Board { code: Text, settings: Settings, stage: Stage, round: Int, seats: List<Seat> }

export query show(user: User, db: State, code: Text) -> Board {
  game = access.open_game(db, user.id, code)
  Board {
    code,
    settings: game.settings,
    stage: game.stage,
    round: game.round,
    seats: game.players.keys().map(id => seat(db, game, user.id, id)),
  }
}

fn seat(db: State, game: Game, viewer: Str, id: Str) -> Seat {
  Seat { id, name: account.name_of(db, id), is_you: id == viewer, is_host: id == game.host_id }
}
