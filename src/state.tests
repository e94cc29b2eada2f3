// These tests break each rule in `State.rules` on purpose. The mutations never do, so nothing else
// would notice if a rule were weakened or removed.
import ./game { Cheat, cheat, draw_and_shout, end_round, game_of_three, lobby_of_three }

// Returns the rule that stops `user_id` from making this edit to a State that has the contest.
fn broken_rule(saved: Game, user_id: Str, role: Int = 0, make_edit: fn(edit State)) -> Text? {
  var before = State {}
  before.add_game("CODE", saved)
  var after = copy before, tx = saved_state.fake_tx(user_id, Moment.epoch(), role)
  make_edit(edit after)
  saved_state.run_rules(before, after, edit tx)
  tx.broken_rule.map(rule => "{rule.text()}")
}

fn rule_against(how: Cheat, saved: Game, user_id: Str) -> Text? {
  var changed = saved
  cheat(edit changed, how)
  broken_rule(saved, user_id, db => db.games.put("CODE", Private("CODE", changed)))
}

// Bo and Cy have a prize each. Bo shouted exactly their count, and Cy is one ahead.
fn in_second_round() -> Game {
  var played = game_of_three()
  draw_and_shout(edit played, [2, 9, 8], [2, 9, 9])
  played.inspect("ann", 1, "bo")
  end_round(edit played)
  played
}

test "only staff can set someone else's name" {
  lobby = lobby_of_three()
  expect broken_rule(lobby, "ann", db => db.names.put("ann", "Ann")) is none
  expect broken_rule(lobby, "bo", db => db.names.put("ann", "Ann")) is not none
  expect broken_rule(lobby, "bo", Role.staff.rank(), db => db.names.put("ann", "Ann")) is none
}

test "only the host arranges a contest, before it starts" {
  rule = "only the host arranges a contest, before it starts"
  expect rule_against(:add_round, lobby_of_three(), "ann") is none
  expect broken_rule(lobby_of_three(), "ann", db => db.games.remove("CODE")) is none
  expect rule_against(each(:start, :remove_cy), lobby_of_three(), "bo") == rule
  (saved, user_id) = each((lobby_of_three(), "bo"), (in_second_round(), "ann"))
  expect rule_against(:add_round, saved, user_id) == rule
  expect broken_rule(saved, user_id, db => db.games.remove("CODE")) == rule
}

test "what has been played is never changed" {
  how: Cheat = each(:reopen_lobby, :add_player, :redraw, :reshout, :forget_inspections)
  expect rule_against(how, in_second_round(), "ann") == "what has been played is never changed"
}

test "nobody makes another player's move" {
  how: Cheat = each(:draw_for_bo, :shout_for_bo, :inspect_for_bo)
  expect rule_against(how, in_second_round(), "bo") is none
  expect rule_against(how, in_second_round(), "ann") == "nobody makes another player's move"
}

test "the highest shout takes the round's prize" {
  expect rule_against(:skip_prize, in_second_round(), "ann")
    == "the highest shout takes the round's prize"
}

test "only an inspected bluffer loses a prize" {
  expect rule_against(:frame("cy"), in_second_round(), "ann") is none
  how: Cheat = each(:frame("bo"), :take_prize_from("cy"))
  expect rule_against(how, in_second_round(), "ann") == "only an inspected bluffer loses a prize"
}
