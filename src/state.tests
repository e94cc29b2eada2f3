// These tests break each rule in `State.rules` on purpose. The mutations never do, so nothing else
// would notice if a rule were weakened or removed. `Cheat` is in game.tests, which says why.
import ../share/contest { Draw, Stage }
import ./game {
  Cheat, Inspection, cheat, draw_and_shout, end_round, game_of_three, lobby_of_three, noon,
}

// Returns the rule that stops `user_id` from making this edit to a State that has the contest.
fn broken_rule(saved: Game, user_id: Str, role: Int = 0, make_edit: fn(edit State)) -> Text? {
  var before = State {}
  before.add_game("CODE", saved)
  var after = copy before, tx = saved_state.fake_tx(user_id, noon, role)
  make_edit(edit after)
  saved_state.run_rules(before, after, edit tx)
  tx.broken_rule.map(rule => "{rule.text()}")
}

fn rule_against(how: Cheat, saved: Game, user_id: Str) -> Text? {
  rule_against_all([how], saved, user_id)
}

fn rule_against_all(cheats: [Cheat], saved: Game, user_id: Str) -> Text? {
  changed = with_cheats(saved, cheats)
  broken_rule(saved, user_id, db => db.games.put("CODE", Private("CODE", changed)))
}

fn with_cheats(saved: Game, cheats: [Cheat]) -> Game {
  var changed = saved
  for how in cheats { cheat(edit changed, how) }
  changed
}

fn caught_by(inspector: Str, shucker: Str, round: Size = 1) -> Inspection {
  Inspection { round, inspector, shucker, verdict: :caught }
}

// All that a catch changes, whether or not the shucker was bluffing.
fn catching(inspector: Text, shucker: Text, round: Size = 1) -> List<Cheat> {
  [
    :take_prize_from(shucker),
    :give_prize_to(inspector),
    :record(caught_by(inspector, shucker, round)),
  ]
}

// Bo and Cy have a prize each. Bo shouted exactly their count, and Cy is one ahead.
fn after_first_shouts() -> Game {
  var played = game_of_three()
  draw_and_shout(edit played, [2, 9, 8], [2, 9, 9])
  played
}

fn in_second_round() -> Game {
  var played = after_first_shouts()
  played.inspect("ann", 1, "bo")
  end_round(edit played)
  played
}

// Cy has shouted, so the wait is already running when Bo does.
fn waiting_in_second_round() -> Game {
  var played = in_second_round()
  played.draw("cy", 2, 1)
  played.shout("cy", 2, 9, noon)
  played
}

test "only staff can set someone else's name" {
  lobby = lobby_of_three()
  expect broken_rule(lobby, "ann", db => db.names.put("ann", "Ann")) is none
  expect broken_rule(lobby, "bo", db => db.names.put("ann", "Ann")) is not none
  expect broken_rule(lobby, "bo", Role.staff.rank(), db => db.names.put("ann", "Ann")) is none
}

test "nobody who is disabled or demoted has an invitation open" {
  (disables, role, is_broken) = each(
    (false, Role.staff, false),
    (false, Role.admin, false),
    (false, Role.member, true),
    (true, Role.staff, true),
  )
  var db = State {}, tx = saved_state.fake_tx("dan", noon, Role.admin.rank())
  id = members.add_account(edit tx, "ann@example.com", members.no_password(), database).id
  db.senders.put("spare", Sender { id, rank: Role.staff.rank() })
  members.set_role(edit tx, id, role.rank(), members.allowed_by_app(), database)
  if disables {
    members.disable(edit tx, id, members.allowed_by_app(), database)
  }

  saved_state.run_rules(db, db, edit tx)
  expect (tx.broken_rule is not none) == is_broken
}

test "only the host arranges a contest, before it starts" {
  rule = "only the host arranges a contest, before it starts"
  expect rule_against(:set_rounds(4), lobby_of_three(), "ann") is none
  expect broken_rule(lobby_of_three(), "ann", db => db.games.remove("CODE")) is none
  expect rule_against(:go_to(:shouting, 1), lobby_of_three(), "bo") == rule
  expect rule_against_all([:free_seat("cy"), :list_as_removed("cy")], lobby_of_three(), "bo")
    == rule
  (saved, user_id) = each((lobby_of_three(), "bo"), (in_second_round(), "ann"))
  expect rule_against(:set_rounds(4), saved, user_id) == rule
  expect broken_rule(saved, user_id, db => db.games.remove("CODE")) == rule
}

test "a removed player gets no seat" {
  (rule, lobby) = ("a removed player gets no seat", lobby_of_three())
  expect rule_against(:free_seat("cy"), lobby, "cy") is none
  expect rule_against_all([:free_seat("cy"), :list_as_removed("cy")], lobby, "ann") is none
  expect rule_against(:free_seat("cy"), lobby, "ann") == rule

  without_mal = with_cheats(lobby, [:list_as_removed("mal")])
  expect rule_against(:add_seat("mal"), without_mal, each("mal", "ann")) == rule
  expect rule_against_all([:forget_removals, :add_seat("mal")], without_mal, "mal") == rule
}

test "only the host keeps a player out, or lets them back in" {
  (rule, lobby) = ("only the host keeps a player out, or lets them back in", lobby_of_three())
  expect rule_against_all([:free_seat("cy"), :list_as_removed("cy")], lobby, "cy") == rule
  expect rule_against(:list_as_removed(each("cy", "mal")), lobby, each("ann", "bo")) == rule

  without_mal = with_cheats(lobby, [:list_as_removed("mal")])
  expect rule_against(:forget_removals, without_mal, "ann") is none
  expect rule_against(:forget_removals, without_mal, each("bo", "mal")) == rule
  expect rule_against(:forget_removals, with_cheats(without_mal, [:go_to(:shouting, 1)]), "ann")
    == rule
}

test "what has been played is never changed" {
  how: Cheat = each(
    :go_to(:lobby, 2),
    :add_seat("mal"),
    :set_draws("ann", [12]),
    :set_shouts("ann", [1]),
    :forget_inspections,
  )
  expect rule_against(how, in_second_round(), "ann") == "what has been played is never changed"
}

test "nobody makes another player's move" {
  (draw, shout) = (Cheat.add_draw("bo", 1), Cheat.add_shout("bo", 99))
  (bos_move, saved): (List<Cheat>, Game) = each(
    ([draw], in_second_round()),
    ([shout], with_cheats(waiting_in_second_round(), [draw])),
    (catching("bo", "cy"), after_first_shouts()),
  )
  expect rule_against_all(bos_move, saved, "bo") is none
  expect rule_against_all(bos_move, saved, "ann") == "nobody makes another player's move"
}

test "the highest shout takes the round's prize" {
  expect rule_against(:go_to(:inspecting, 2), in_second_round(), "ann")
    == "the highest shout takes the round's prize"
}

test "a round is marked as won by those who took its prize" {
  rule = "a round is marked as won by those who took its prize"
  overdue = finished_by(["ann"], :shouting, noon - 1m)
  expect rule_against_all([:end_stage, :mark_won("ann", [1])], overdue, "ann") is none
  forged: Cheat = each(:mark_won("ann", []), :mark_won("ann", [2]), :mark_won("bo", [1]))
  expect rule_against_all([:end_stage, forged], overdue, "ann") == rule
  expect rule_against(:mark_won("bo", []), after_first_shouts(), "ann") == rule
}

test "only a bluffer loses a prize, when inspected or reckoned" {
  expect rule_against_all(catching("ann", "cy"), after_first_shouts(), "ann") is none
  cheats: List<Cheat> = each(catching("ann", "bo"), [:take_prize_from("cy")])
  expect rule_against_all(cheats, in_second_round(), "ann")
    == "only a bluffer loses a prize, when inspected or reckoned"
}

test "a new contest or player begins with nothing" {
  rule = "a new contest or player begins with nothing"
  lobby = lobby_of_three()
  fresh = Game("ann", lobby.settings, noon)
  expect broken_rule(lobby, "ann", db => db.add_game("NEW", fresh)) is none
  expect broken_rule(lobby, "bo", db => db.add_game("NEW", fresh)) == rule
  loaded = each(
    with_cheats(fresh, [:give_prize_to("ann")]),
    with_cheats(fresh, [:set_shouts("ann", [1])]),
    with_cheats(fresh, [:record(caught_by("ann", "bo"))]),
    with_cheats(fresh, [:go_to(:inspecting, 0)]),
    with_cheats(fresh, [:list_as_removed("bo")]),
    lobby_of_three(),
  )
  expect broken_rule(lobby, "ann", db => db.add_game("NEW", loaded)) == rule

  expect rule_against(:add_seat("mal"), lobby, "mal") is none
  expect rule_against(:add_seat("mal"), lobby, "ann") == rule
  expect rule_against_all([:add_seat("mal"), :give_prize_to("mal")], lobby, "mal") == rule
}

test "one account hosts only so many contests in a day" {
  rule = "one account hosts only so many contests in a day"
  (lobby, today) = (lobby_of_three(), time.date(noon))
  for (counted, count, broken) in [
    ("bo", 200, none),
    ("bo", 201, some(rule)),
    ("cy", 1, some(rule)),
  ] {
    expect broken == broken_rule(lobby, "bo", db => {
      db.games.put("NEW", Private("NEW", Game("bo", lobby.settings, noon)))
      db.hosted.put((counted, today), count)
    })
  }

  expect broken_rule(lobby, "ann", db => db.hosted.put(("ann", today), 0)) == rule
}

test "an inspection is made in turn, and its verdict is true" {
  rule = "an inspection is made in turn, and its verdict is true"
  heard = after_first_shouts()
  honest = Inspection { round: 1, inspector: "ann", shucker: "bo", verdict: :clean }
  expect rule_against(:record(honest), heard, "ann") is none
  expect rule_against(:record(honest), game_of_three(), "ann") == rule
  expect rule_against(:record(honest), with_cheats(heard, [:record(honest)]), "ann") == rule
  expect rule_against_all([:record(honest), :record(honest)], heard, "ann") == rule
  forged = each(
    Inspection { ..honest, round: 2 },
    Inspection { ..honest, inspector: "mal" },
    Inspection { ..honest, shucker: "mal" },
    Inspection { ..honest, shucker: "cy" },
    Inspection { ..honest, verdict: :caught_with_no_prize },
    Inspection { ..honest, shucker: "cy", verdict: :caught_with_no_prize },
  )
  expect rule_against(:record(forged), heard, forged.inspector) == rule
}

test "no prize comes from nowhere" {
  saved = each(lobby_of_three(), after_first_shouts(), in_second_round())
  expect rule_against(:give_prize_to(each("ann", "bo")), saved, "ann")
    == "between awards and the reckoning, only a catch moves a prize"
}

test "a catch moves just one prize, from the bluffer to the inspector" {
  (caught, taken) = (Cheat.record(caught_by("ann", "cy")), Cheat.take_prize_from("cy"))
  cheats: List<Cheat> = each(
    [caught],
    [caught, taken],
    [caught, :give_prize_to("ann")],
    [caught, taken, :give_prize_to("bo")],
    catching("ann", "cy") + [Cheat.give_prize_to("ann")],
  )
  expect rule_against_all(cheats, after_first_shouts(), "ann")
    == "between awards and the reckoning, only a catch moves a prize"
}

test "a round's prize is held until it's taken, the latest first" {
  rule = "a round's prize is held until it's taken, the latest first"
  overdue = finished_by(["ann"], :shouting, noon - 1m)
  expect rule_against_all([:end_stage, :mark_held("ann", each([], [2]))], overdue, "ann") == rule
  expect rule_against(:mark_held("cy", []), after_first_shouts(), "ann") == rule

  var played = in_second_round()
  draw_and_shout(edit played, [1, 1, 1], [2, 9, 20])
  (caught, forged) = (catching("bo", "cy", round: 2), Cheat.mark_held("cy", each([], [2])))
  expect rule_against_all(caught, played, "bo") is none
  expect rule_against_all(caught + [forged], played, "bo") == rule
}

// ## The reckoning

// Time can be called to end it. Ann won with a bluff, and Bo has the highest shout that's made up.
fn about_to_end(has_reckoning: Bool = true, anns_draw: Draw = 2) -> Game {
  var played = game_of_three(rounds: 1, has_reckoning: has_reckoning)
  draw_and_shout(edit played, [anns_draw, 5, 4], [9, 5, 4])
  played.be_ready("ann", 1, noon - 1m)
  played
}

test "the reckoning is held just once, as a contest that has it ends" {
  saved = about_to_end()
  expect rule_against(:end_stage, saved, "ann") is none
  expect rule_against(:reckon, saved, "ann") is not none
  expect rule_against_all([:end_stage, :reckon], about_to_end(has_reckoning: false), "ann")
    is not none
  expect rule_against(:set_reckoning(false), saved, "ann") is not none

  rule = "the reckoning is held at the end, by the final counts"
  expect rule_against_all([:set_reckoning(false), :end_stage, :set_reckoning(true)], saved, "ann")
    == rule
  expect rule_against(:reckon, with_cheats(saved, [:end_stage]), "ann") == rule
  expect rule_against(each(:mark_forfeited("ann", [1]), :mark_passed("bo", [1])), saved, "ann")
    == rule
}

test "the reckoning moves only the prizes that the final counts call for" {
  forged: List<Cheat> = each(
    [:give_prize_to("ann")],
    [:take_prize_from("bo")],
    [:mark_forfeited("ann", [1, 1])],
    [:mark_held("bo", [1])],
    [:take_prize_from("bo"), :mark_passed("bo", [])],
    [:give_prize_to("bo"), :mark_passed("bo", [1, 1])],
    [:give_prize_to("bo"), :mark_passed("bo", [1, 2])],
    [:give_prize_to("cy"), :mark_passed("cy", [1])],
    [:give_prize_to("ann"), :mark_passed("ann", [1])],
  )
  expect rule_against_all([Cheat.end_stage] + forged, about_to_end(), "ann")
    == "the reckoning is held at the end, by the final counts"
}

test "a shout that's made up isn't forfeited, and its prize isn't passed on" {
  honest = about_to_end(anns_draw: 9)
  forfeit: List<Cheat> = [:end_stage, :take_prize_from("ann"), :mark_forfeited("ann", [1])]
  expect rule_against_all(forfeit, honest, "ann")
    == "only a bluffer loses a prize, when inspected or reckoned"
  expect rule_against_all(
    [:end_stage, :give_prize_to("bo"), :mark_passed("bo", [1])],
    honest,
    "ann",
  ) == "the reckoning is held at the end, by the final counts"
}

// ## Moving on

test "a contest goes through the rounds that its host set" {
  rule = "a contest goes through the rounds that its host set"
  expect rule_against(:go_to(each(:inspecting, :over), 1), lobby_of_three(), "ann") == rule
  expect rule_against(:go_to(:shouting, 2), lobby_of_three(), "ann") == rule
  expect rule_against(:go_to(:over, each(1, 3)), after_first_shouts(), "ann") == rule
  expect rule_against(:go_to(:shouting, each(1, 3)), after_first_shouts(), "ann") == rule
  past_inspecting: Cheat = each(:go_to(:over, 1), :go_to(:inspecting, 2))
  expect rule_against_all([:end_stage, past_inspecting], game_of_three(rounds: 1), "ann") == rule

  var played = game_of_three(rounds: 1)
  draw_and_shout(edit played, [1, 1, 1], [1, 1, 1])
  expect rule_against(:go_to(:shouting, 2), played, "ann") == rule
  end_round(edit played)
  expect rule_against(:go_to(:inspecting, 1), played, "ann") == rule
}

// A contest of one round, in which these players finished the stage at that moment.
fn finished_by(ids: [Str], stage: Stage, moment: Moment) -> Game {
  var played = game_of_three(rounds: 1)
  if stage is :inspecting { draw_and_shout(edit played, [1, 1, 1], [1, 1, 1]) }
  for id in ids {
    if stage is :shouting {
      played.draw(id, 1, 1)
      played.shout(id, 1, 1, moment)
    } else {
      played.be_ready(id, 1, moment)
    }
  }

  played
}

test "shouts aren't unsealed, or trays opened, until all are done or time is called" {
  rule = "a stage lasts until all are done, or time is called"
  stage: Stage = each(:shouting, :inspecting)
  overdue = finished_by(["ann"], stage, noon - 1m)
  expect rule_against(:end_stage, overdue, "ann") is none
  expect rule_against(:end_stage, overdue, each("bo", "mal")) == rule
  expect rule_against(:end_stage, finished_by([], stage, noon), "ann") == rule
  expect rule_against(:end_stage, finished_by(["ann", "bo"], stage, noon - 59s), "ann") == rule
}

test "the last player ends a contest only by being ready" {
  waiting = finished_by(["ann", "bo"], :inspecting, noon)
  expect rule_against_all([:mark_ready("cy", 1), :end_stage], waiting, "cy") is none
  expect rule_against(:end_stage, waiting, "cy")
    == "a stage lasts until all are done, or time is called"
}

test "the wait runs from when a player finishes" {
  rule = "the wait runs from when a player finishes"
  (heard, ready) = (after_first_shouts(), Cheat.mark_ready("ann", 1))
  expect rule_against_all([ready, :wait_since(noon)], heard, "ann") is none
  expect rule_against_all([ready, :wait_since(noon - 1m)], heard, "ann") == rule
  expect rule_against(:wait_since(noon), each(heard, lobby_of_three()), "ann") == rule

  overdue = finished_by(["ann"], :shouting, noon - 1m)
  expect rule_against(:wait_since(each(none, some(noon))), overdue, "ann") == rule
  expect rule_against_all([:end_stage, :wait_since(noon - 1m)], overdue, "ann") == rule
}

test "a player who finishes starts the wait, or ends the stage" {
  rule = "a player who finishes starts the wait, or ends the stage"
  (stage, finish): (Stage, List<Cheat>) = each(
    (Stage.shouting, [Cheat.add_draw("cy", 1), Cheat.add_shout("cy", 1)]),
    (Stage.inspecting, [Cheat.mark_ready("cy", 1)]),
  )
  expect rule_against_all(finish, finished_by([], stage, noon), "cy") == rule
  expect rule_against_all(finish, finished_by(["ann"], stage, noon), "cy") is none
  expect rule_against_all(finish, finished_by(["ann", "bo"], stage, noon), "cy") == rule
}

// None of these changes Bo's count or shouted total.
test "nobody uses up another player's turn" {
  rule = "nobody uses up another player's turn"
  expect rule_against(:add_draw("bo", 0), in_second_round(), "ann") == rule
  drawn = with_cheats(in_second_round(), [:add_draw("bo", 1)])
  expect rule_against(:add_shout("bo", 9), drawn, "ann") == rule
  expect rule_against(:mark_ready("bo", 1), after_first_shouts(), "ann") == rule
}

test "a player draws once and shouts once in each round" {
  rule = "a player draws once and shouts once in each round"
  (draw, shout) = (Cheat.add_draw("bo", 3), Cheat.add_shout("bo", 20))
  drawn = with_cheats(waiting_in_second_round(), [draw])
  shouted = with_cheats(drawn, [shout])
  expect rule_against(draw, in_second_round(), "bo") is none
  expect rule_against(shout, drawn, "bo") is none
  for saved in [lobby_of_three(), after_first_shouts(), shouted] {
    expect rule_against(draw, saved, "bo") == rule
    expect rule_against(shout, saved, "bo") == rule
  }

  expect rule_against(draw, drawn, "bo") == rule
  expect rule_against(shout, waiting_in_second_round(), "bo") == rule
  expect rule_against(:mark_ready("bo", 2), shouted, "bo") == rule
}

// The rules on changes refuse these first, so this is the test that a start makes of saved rows.
test "a saved contest is out of step if it ended early, ran over, or has a future inspection" {
  expect game.is_in_step(after_first_shouts())
  expect not game.is_in_step(with_cheats(after_first_shouts(), [:go_to(:over, 1)]))
  expect not game.is_in_step(with_cheats(finished_by([], :inspecting, noon), [
    :go_to(:shouting, 2),
  ]))
  expect not game.is_in_step(with_cheats(game_of_three(), [:record(caught_by("ann", "bo"))]))
}
