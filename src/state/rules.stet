// The rules that every save has to pass. game/fairness.stet and game/turns.stet spell out those
// that are about a contest.
//
// A `guard_rule` is only checked on each save. A `keeps_rule` is checked too, and the
// `proved require` under it has it proved of every mutation. That pair is repeated for each rule,
// because `stet prove` and `stet review` tell the rules apart by those lines.
part of state

pub State is saved_state.Stored {
  keeps_members = true
  keeps_jobs = true
  staff_role = Role.staff.rank()  // The lowest rank for an export that takes `Staff`.

  // This runs after every change, whichever mutation, job or sign-up made it. If a rule is broken,
  // nothing is saved, and the log names the first such rule.
  fn rules(before: State, after: State, edit tx: saved_state.Tx) {
    // A new table won't compile until it's listed here.
    State { names: _, games: _, hosted: _, senders: _ } = after

    guarded_account_rules(before, after, edit tx)
    proved_move_rules(before, after, edit tx)
    proved_lobby_rules(before, after, edit tx)
    proved_prize_rules(before, after, edit tx)
    guarded_prize_rules(before, after, edit tx)
    proved_stage_rules(before, after, edit tx)

    // This one stays here. The prover only passes on the pairs in the functions above to each
    // mutation if their caller has a pair of its own.
    kept = tx.keeps_rule(
      "one account hosts only so many contests in a day",
      keeps_hosting_limit(before, after, tx.user_id, tx.now),
    )
    proved require kept
  }

  // This also runs on all the saved contests when a new release starts.
  fn invariants(before: State, after: State, edit checks: saved_state.Checks) {
    in_step = after.games.all_changes(before.games, (_, was, now) => {
      // A proof starts from any rows at all, though a start refuses one that's out of step.
      if game_in(was) is some(earlier) and not game.is_in_step(earlier) { return true }
      game.is_in_step(game_in(now) else return true)
    })

    kept = checks.keeps_rule("a player draws once and shouts once in each round", in_step)
    proved require kept
  }
}

// ## The rules, by subject

fn guarded_account_rules(before: State, after: State, edit tx: saved_state.Tx) {
  is_staff = tx.role >= Role.staff.rank()
  tx.guard_rule(
    "only staff can set someone else's name",
    is_staff or after.names.all_changes(before.names, (id, _, _) => id == tx.user_id),
  )

  // Only staff can disable or demote anyone, so a member's move is spared this walk.
  tx.guard_rule(
    "nobody who is disabled or demoted has an invitation open",
    not is_staff or after.senders.all().values().all(it => still_stands(it, tx.members)),
  )
}

fn proved_move_rules(before: State, after: State, edit tx: saved_state.Tx) {
  var kept = tx.keeps_rule(
    "what has been played is never changed",
    all_moves(before, after, game.keeps_history),
  )
  proved require kept

  kept = tx.keeps_rule(
    "nobody makes another player's move",
    all_moves(before, after, (was, now) => game.only_own_moves(was, now, tx.user_id)),
  )
  proved require kept

  kept = tx.keeps_rule(
    "nobody uses up another player's turn",
    all_moves(before, after, (was, now) => game.leaves_others_their_turn(was, now, tx.user_id)),
  )
  proved require kept
}

fn proved_lobby_rules(before: State, after: State, edit tx: saved_state.Tx) {
  var kept = tx.keeps_rule(
    "only the host arranges a contest, before it starts",
    all_arranged_by_host(before, after, tx.user_id),
  )
  proved require kept

  kept = tx.keeps_rule(
    "a removed player gets no seat",
    all_moves(before, after, (was, now) => game.keeps_the_removed_out(was, now, tx.user_id)),
  )
  proved require kept

  kept = tx.keeps_rule(
    "only the host keeps a player out, or lets them back in",
    all_moves(before, after, (was, now) => game.only_host_keeps_out(was, now, tx.user_id)),
  )
  proved require kept

  kept = tx.keeps_rule(
    "a new contest or player begins with nothing",
    all_begin_with_nothing(before, after, tx.user_id),
  )
  proved require kept
}

fn proved_prize_rules(before: State, after: State, edit tx: saved_state.Tx) {
  var kept = tx.keeps_rule(
    "the highest shout takes the round's prize",
    all_moves(before, after, game.highest_shout_wins),
  )
  proved require kept

  kept = tx.keeps_rule(
    "only a bluffer loses a prize, when inspected or reckoned",
    all_moves(before, after, game.only_bluffers_lose_prizes),
  )
  proved require kept

  kept = tx.keeps_rule(
    "an inspection is made in turn, and its verdict is true",
    all_moves(before, after, (was, now) => game.inspections_are_true(was, now, tx.user_id)),
  )
  proved require kept

  kept = tx.keeps_rule(
    "between awards and the reckoning, only a catch moves a prize",
    all_moves(before, after, game.only_catches_move_prizes),
  )
  proved require kept

  kept = tx.keeps_rule(
    "a round's prize is held until it's taken, the latest first",
    all_moves(before, after, game.tracks_held_prizes),
  )
  proved require kept

  kept = tx.keeps_rule(
    "the reckoning is held at the end, by the final counts",
    all_moves(before, after, game.reckons_fairly),
  )
  proved require kept
}

// Each move in a round claims this. It's only guarded here, since no proof was found for a rematch.
fn guarded_prize_rules(before: State, after: State, edit tx: saved_state.Tx) {
  tx.guard_rule(
    "a round is marked as won by those who took its prize",
    all_moves(before, after, game.records_the_winners),
  )
}

fn proved_stage_rules(before: State, after: State, edit tx: saved_state.Tx) {
  var kept = tx.keeps_rule(
    "a contest goes through the rounds that its host set",
    all_moves(before, after, game.keeps_to_the_rounds),
  )
  proved require kept

  kept = tx.keeps_rule(
    "a stage lasts until all are done, or time is called",
    all_moves(before, after, (was, now) => game.waits_for_everyone(was, now, tx.user_id, tx.now)),
  )
  proved require kept

  kept = tx.keeps_rule(
    "the wait runs from when a player finishes",
    all_moves(before, after, (was, now) => game.keeps_true_time(was, now, tx.user_id, tx.now)),
  )
  proved require kept

  kept = tx.keeps_rule(
    "a player who finishes starts the wait, or ends the stage",
    all_moves(before, after, (was, now) => game.keeps_moving(was, now, tx.user_id)),
  )
  proved require kept
}

// ## What the rules test

fn still_stands(sender: Sender, accounts: members.Members) -> Bool {
  accounts.get(sender.id) is some(account) and not account.disabled and account.role >= sender.rank
}

// Returns whether the rule holds for each contest that was edited.
fn all_moves(before: State, after: State, rule: fn(Game, Game) -> Bool) -> Bool {
  after.games.all_changes(before.games, (_, was, now) => {
    rule(game_in(was) else return true, game_in(now) else return true)
  })
}

// Unlike `all_moves`, this covers a contest that's deleted.
fn all_arranged_by_host(before: State, after: State, user_id: Str) -> Bool {
  after.games.all_changes(before.games, (_, was, now) => {
    game.only_host_arranges(game_in(was) else return true, game_in(now), user_id)
  })
}

// Unlike `all_moves`, this covers a contest that's added.
fn all_begin_with_nothing(before: State, after: State, user_id: Str) -> Bool {
  after.games.all_changes(before.games, (_, was, now) => {
    saved = game_in(now) else return true
    earlier = game_in(was) else return game.begins_empty(saved, user_id)
    game.newcomers_bring_nothing(earlier, saved, user_id)
  })
}

// A new contest is counted against whoever adds it, and no count goes down.
fn keeps_hosting_limit(before: State, after: State, user_id: Str, moment: Moment) -> Bool {
  hosted_today = after.hosted_that_day(user_id, moment)
  is_counted = before.hosted_that_day(user_id, moment) < hosted_today <= max_hosted_in_a_day
  adds_no_contest =
    after.games.all_changes(before.games, (_, was, now) => was is not none or now is none)
  (adds_no_contest or is_counted)
    and after.hosted.all_changes(before.hosted, (_, was, now) => (was else 0) <= (now else 0))
}

fn game_in(row: SavedGame?) -> Game? {
  stored = try row
  try stored.read(private_rows.read_as(stored.owner))
}
