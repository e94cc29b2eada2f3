// Proves that what the server replies doesn't depend on a count, a shout or a removal that the
// caller may not know. Each function makes one call in two worlds that look alike to the caller,
// and compares the outcomes. Add a function for each new export that opens a contest.
import calls { Edit }
import server/backend { Change, Now, Tx, User }
import server/private_rows
import ../../share/contest { Draw, Settings, Stage, Total }
import ../access
import ../board
import ../game { Game, look_alike }
import ../home
import ../hosting { Hosting, Rematch }
import ../lobby
import ../moves { Drawing }
import ../state { State }

spec fn worlds_look_alike(a: State, b: State, viewer: Str) -> Bool {
  identical(a.names, b.names) and identical(a.hosted, b.hosted) and every code: Text {
    rows_look_alike(saved_game(a, code), saved_game(b, code), viewer)
  }
}

spec fn rows_look_alike(a: Game?, b: Game?, viewer: Str) -> Bool {
  if a is some(one) and b is some(other) {
    look_alike(one, other, viewer)
  } else {
    a is none and b is none
  }
}

spec fn saved_game(db: State, code: Str) -> Game? {
  stored = try db.games.row(code)
  try stored.read(private_rows.read_as(stored.owner))
}

// A refusal could give a secret away too.
type Outcome<T, E> = replied(T) | refused(E)

fn outcome<T, E>(call: fn() -> T fails E) -> Outcome<T, E> {
  :replied(call() catch refusal { return :refused(refusal) })
}

// ## Queries

pub fn board_keeps_secrets(a: State, b: State, user: User, now: Now, code: Text) -> ProofOnly<Bool>
    fails nothing {
  proved require worlds_look_alike(a, b, user.id)
  claim result

  one = outcome(() => board.show(user, a, now, code))
  other = outcome(() => board.show(user, b, now, code))
  proof openings_agree(a, b, user.id, code)
  if (one, other) is (:replied(board_a), :replied(board_b))
      and access.visible_game(a, user.id, code) is some(game_a)
      and access.visible_game(b, user.id, code) is some(game_b) {
    proof board.tables_agree(a, b, game_a, game_b, user.id, board_a.seats, board_b.seats)
    proof if game_a.rematch_code is some(rematch) { openings_agree(a, b, user.id, rematch) }
  }

  proof_only(identical(one, other))
}

// A proof can't tell that an index finds the same rows in two tables, so that part is only tested.
pub fn home_keeps_secrets(a: State, b: State, user: User) -> ProofOnly<Bool> fails nothing {
  proved require worlds_look_alike(a, b, user.id)
  claim result

  codes = access.own_codes(a, user)
  if codes != access.own_codes(b, user) { return proof_only(true) }
  one = outcome(() => home.my_contests(user, a))
  other = outcome(() => home.my_contests(user, b))
  prove identical(codes, access.own_codes(b, user))
  prove every code in codes {
    home.listing(a, user.id, code) returns _ and home.listing(b, user.id, code) returns _
  }

  prove every code in codes {
    identical(home.listing(a, user.id, code), home.listing(b, user.id, code))
  } by {
    listings_agree(a, b, user.id, code)
  }

  proof map_same(
    codes,
    code => home.listing(a, user.id, code),
    code => home.listing(b, user.id, code),
  )
  prove identical(
    codes.filter_map(code => home.listing(a, user.id, code)),
    codes.filter_map(code => home.listing(b, user.id, code)),
  )
  prove one is :replied(list)
    and identical(list, codes.filter_map(code => home.listing(a, user.id, code)))
  prove other is :replied(list)
    and identical(list, codes.filter_map(code => home.listing(b, user.id, code)))
  proof_only(identical(one, other))
}

// ## Mutations

// The mutations that open one contest, with their arguments apart from its code.
pub type Mutation =
  | join
  | unseat(player_id: Text)
  | let_back_in(player_id: Text)
  | change_settings(change: Edit<Settings>)
  | start(player_ids: List<Text>)
  | call_off
  | draw(round: Int, oysters: Draw)
  | shout(round: Int, total: Total)
  | inspect(round: Int, rival_id: Text)
  | be_ready(round: Int)
  | call_time(round: Int, stage: Stage)

// Only `change_settings` replies with a value.
fn send(edit db: State, user: User, edit tx: Tx, code: Text, mutation: Mutation) -> Settings? {
  match mutation {
    :join => lobby.join(edit db, edit tx, code)
    :unseat(player_id) => lobby.unseat(edit db, edit tx, code, player_id)
    :let_back_in(player_id) => lobby.let_back_in(edit db, edit tx, code, player_id)
    :change_settings(change) => return lobby.change_settings(edit db, edit tx, code, change)
    :start(player_ids) => lobby.start(edit db, edit tx, code, player_ids)
    :call_off => lobby.call_off(edit db, edit tx, code)
    :draw(round, oysters) => Drawing { code, round, oysters }.save(user, edit db, edit tx)
    :shout(round, total) => moves.shout(edit db, edit tx, code, round, total)
    :inspect(round, rival_id) => moves.inspect(edit db, edit tx, code, round, rival_id)
    :be_ready(round) => moves.be_ready(edit db, edit tx, code, round)
    :call_time(round, stage) => moves.call_time(edit db, edit tx, code, round, stage)
  }

  none
}

pub fn mutations_keep_secrets(
  edit a: State,
  edit b: State,
  user: User,
  edit tx: Tx,
  code: Text,
  mutation: Mutation,
) -> ProofOnly<Bool> fails nothing {
  proved require worlds_look_alike(a, b, tx.user_id)
  claim result

  proof openings_agree(a, b, tx.user_id, code)
  proof if saved_game(a, code) is some(game_a) and saved_game(b, code) is some(game_b) {
    game.turns_agree(game_a, game_b, tx.user_id)
  }

  one = outcome(() => send(edit a, user, edit tx, code, mutation))
  other = outcome(() => send(edit b, user, edit tx, code, mutation))
  prove identical(one, other) by { cases mutation }
  proof_only(identical(one, other))
}

pub fn host_keeps_secrets(
  edit a: State,
  edit b: State,
  user: User,
  edit tx: Tx,
  opening: Hosting,
) -> ProofOnly<Bool> fails nothing {
  proved require worlds_look_alike(a, b, tx.user_id)
  claim result

  one = outcome(() => opening.save(user, edit a, edit tx))
  other = outcome(() => opening.save(user, edit b, edit tx))
  proof_only(identical(one, other))
}

pub fn rematch_keeps_secrets(
  edit a: State,
  edit b: State,
  user: User,
  edit tx: Tx,
  rematch: Rematch,
) -> ProofOnly<Bool> fails nothing {
  proved require worlds_look_alike(a, b, tx.user_id)
  claim result

  proof openings_agree(a, b, tx.user_id, rematch.finished_code)
  proof if access.visible_game(a, tx.user_id, rematch.finished_code)?.rematch_code is some(code) {
    openings_agree(a, b, tx.user_id, code)
  }

  prove a.games.has(rematch.code) == b.games.has(rematch.code)
  one = outcome(() => rematch.save(user, edit a, edit tx))
  other = outcome(() => rematch.save(user, edit b, edit tx))
  proof_only(identical(one, other))
}

// ## Lemmas

proof fn listings_agree(a: State, b: State, viewer: Str, code: Str) {
  require worlds_look_alike(a, b, viewer)

  claim if home.listing(a, viewer, code) returns one
      and home.listing(b, viewer, code) returns other {
    identical(one, other)
  }

  openings_agree(a, b, viewer, code)
  if access.visible_game(a, viewer, code) is some(game_a)
      and access.visible_game(b, viewer, code) is some(game_b)
      and game_a.players.has(viewer) {
    game.places_agree(game_a, game_b, viewer, viewer)
  }
}

proof fn openings_agree(a: State, b: State, viewer: Str, code: Str) {
  require worlds_look_alike(a, b, viewer)

  claim rows_look_alike(
    access.visible_game(a, viewer, code),
    access.visible_game(b, viewer, code),
    viewer,
  )
}
