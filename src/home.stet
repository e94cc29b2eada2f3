// Hosting a contest, and the list of one's own.
import server/backend { After, Tx, User }
import ../share/contest { Settings, Stage }
import ./access
import ./account
import ./game { Game }
import ./state { State }

pub data Listing {
  key code: Text,
  settings: Settings,
  stage: Stage,
  round: Int,
  players: List<Text>,
}

export query my_contests(user: User, db: State) -> List<Listing> {
  access.own_codes(db, user).filter_map(code => {
    game = try access.visible_game(db, user.id, code)
    Listing {
      code,
      settings: game.settings,
      stage: game.stage,
      round: game.round,
      players: game.players.keys().map(id => account.name_of(db, id)),
    }
  })
}

// Opens a lobby, and returns its code.
export mutation host(_user: User, settings: Settings) -> After<Hosting, Text> {
  After(Hosting { code: new_code(), settings })
}

data Hosting { code: Text, settings: Settings }

Hosting is backend.Change {
  fn save(self, _user: User, edit db: State, edit tx: Tx) -> Text {
    db.add_game(@code, Game(tx.user_id, @settings, tx.now))
    @code
  }
}

// A code is read aloud across a table, so it leaves out the characters that look alike. With no
// vowels, it can't spell a word.
const code_characters = "BCDFGHJKMNPQRSTVWXZ23456789"
const code_size = 7

fn new_code() -> Text {
  var code = ""
  for _ in 0..code_size {
    code.push(code_characters[Random.below(code_characters.size)])
  }

  code
}
