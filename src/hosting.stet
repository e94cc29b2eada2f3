// Opening a lobby, for a new contest or for a rematch. Each returns the lobby's code.
import server/backend { After, Tx, User }
import ../share/contest { Settings }
import ./access
import ./game { Game }
import ./state { State }

export mutation host(_user: User, settings: Settings) -> After<Hosting, Text> {
  After(Hosting { code: new_code(), settings })
}

pub data Hosting { code: Text, settings: Settings }

pub Hosting is backend.Change {
  fn save(self, _user: User, edit db: State, edit tx: Tx) -> Text {
    db.add_game(@code, Game(tx.user_id, @settings, tx.now))
    @code
  }
}

// The first player to ask hosts the rematch, and the others are seated in it.
export mutation rematch(_user: User, code: Text) -> After<Rematch, Text> {
  After(Rematch { finished_code: code, code: new_code() })
}

pub data Rematch { finished_code: Text, code: Text }

pub Rematch is backend.Change {
  fn save(self, _user: User, edit db: State, edit tx: Tx) -> Text {
    finished = access.open_game(db, tx.user_id, @finished_code)
    if finished.rematch_code is some(code)
        and access.visible_game(db, tx.user_id, code) is not none {
      access.change_game(edit db, tx.user_id, code, game => game.join(tx.user_id))
      return code
    }

    access.change_game(edit db, tx.user_id, @finished_code, game => game.offer_rematch(@code))
    db.add_game(@code, Game(tx.user_id, finished.settings, tx.now))
    @code
  }
}

// A code is read aloud across a table, so it leaves out the characters that look alike. With no
// vowels, it can't spell a word.
const code_characters = "BCDFGHJKMNPQRSTVWXZ23456789"
const code_size = 7

fn new_code() -> Text {
  var code = ""
  for _ in 0..code_size {
    code.push(code_characters[Random.below(code_characters.size)])
  }

  code
}
