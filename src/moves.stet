// What a player does in a round. The files in game/ decide whether they may.
import server/backend { After, Tx, User }
import ../share/contest { Draw, Stage, Total, max_draw }
import ./access
import ./state { State }

// The server picks the number. The player reads it from their board, once it has been saved.
export mutation draw(_user: User, code: Text, round: Int) -> After<Drawing, ()> {
  // Each of 1 to 12 is as likely as the others.
  claim Random.below.calls.size == 1
  claim after Random.below(sides) returned rolled {
    if succeeds { sides == 12 and result.value.oysters == rolled + 1 }
  }

  After(Drawing { code, round, oysters: 1 + Random.below(max_draw) })
}

pub data Drawing { code: Text, round: Int, oysters: Draw }

pub Drawing is backend.Change {
  fn save(self, _user: User, edit db: State, edit tx: Tx) {
    access.change_game(edit db, tx.user_id, @code, game => game.draw(tx.user_id, @round, @oysters))
  }
}

export mutation shout(edit db: State, edit tx: Tx, code: Text, round: Int, total: Total) {
  access.change_game(
    edit db,
    tx.user_id,
    code,
    game => game.shout(tx.user_id, round, total, tx.now),
  )
}

export mutation inspect(edit db: State, edit tx: Tx, code: Text, round: Int, rival_id: Text) {
  access.change_game(edit db, tx.user_id, code, game => game.inspect(tx.user_id, round, rival_id))
}

export mutation be_ready(edit db: State, edit tx: Tx, code: Text, round: Int) {
  access.change_game(edit db, tx.user_id, code, game => game.be_ready(tx.user_id, round, tx.now))
}

export mutation call_time(edit db: State, edit tx: Tx, code: Text, round: Int, stage: Stage) {
  access.change_game(
    edit db,
    tx.user_id,
    code,
    game => game.call_time(tx.user_id, round, stage, tx.now),
  )
}
