// What the server saves, and the rules that it follows. Rows are held in memory, and each change is
// synced to a log on disk before the reply is sent.
import calls
import time
import server/members
import server/private_rows { Private }
import server/saved_state
import server/store
import ./game { Game }
import ./roles { Role }

// A form shows the message that follows each `where`.
pub type UserName = Text
  where not it.is_blank() and it.char_count() <= 100, "Enter a name of up to 100 characters."

// Contests are kept for good, so without a limit one account could fill the server.
const max_hosted_in_a_day = 200

// A contest's owner is its own code, since its players share it.
pub type SavedGame = Private<Game>

pub data GameIndexes { player: store.Index<(Text, Moment)> }

pub GameIndexes is store.Indexes<Text, SavedGame> {
  fn add_keys(edit self, _code: Text, stored: SavedGame) {
    game = stored.read_for_index(@player)
    for id, _ in game.players { @player.add((id, game.opened)) }
  }
}

// Who last sent an invitation, and the rank that they had then.
pub data Sender { id: Text, rank: Int }

pub type State {
  // By user id. Show these to others, and not email addresses.
  pub names: store.Table<Text, UserName> = store.Table(),
  pub games: store.Table<Text, SavedGame, store.InMemory, GameIndexes> = store.Table(),  // by code
  // How many contests each user has opened on each date, in UTC.
  pub hosted: store.Table<(Text, time.Date), Int> = store.Table(),
  // By the id of whoever was invited, until they accept. The oldest invitations have no row.
  pub senders: store.Table<Text, Sender> = store.Table(),
}

pub State is store.Tables

fn State.hosted_that_day(self, user_id: Str, moment: Moment) -> Int {
  @hosted.get((user_id, time.date(moment))) else 0
}

pub fn State.add_game(edit self, code: Str, take game: Game) {
  if @games.has(code) {
    fail calls.invalid("That drew a code that's in use. Please try again.")
  }

  hosted = @hosted_that_day(game.host_id, game.opened)
  if hosted >= max_hosted_in_a_day {
    fail calls.invalid(
      "You've hosted {max_hosted_in_a_day} contests today. Try again tomorrow, or let a friend host."
    )
  }

  @hosted.put((game.host_id, time.date(game.opened)), hosted + 1)
  @games.insert(code, Private(code, game))
}

pub const database = saved_state.Database<State>.new()

// Users sign in with an email address that they've shown is theirs. Their session is in a cookie.
pub const store_options: saved_state.Options = saved_state.Options {
  members: members.Options {
    token_transport: :cookie,
    names: :confirmed_emails,
    // So that an admin who leaves can be removed by another.
    top_role: Role.admin.rank(),
  },
}

pub State is saved_state.Stored {
  keeps_members = true
  keeps_jobs = true
  staff_role = Role.staff.rank()  // The lowest rank for an export that takes `Staff`.

  // This runs after every change, whichever mutation, job or sign-up made it. If a rule is broken,
  // nothing is saved. game/fairness.stet and game/turns.stet spell out the rules about contests.
  fn rules(before: State, after: State, edit tx: saved_state.Tx) {
    State { names, games, hosted, senders } = after

    only_own_name = names.all_changes(before.names, (member_id, _, _) => member_id == tx.user_id)
    tx.guard_rule(
      "only staff can set someone else's name",
      only_own_name or tx.role >= Role.staff.rank(),
    )

    // Only staff can disable or demote anyone, so a member's move is spared this walk.
    senders_stand =
      tx.role < Role.staff.rank() or senders.all().values().all(it => still_stands(it, tx.members))
    tx.guard_rule("nobody who is disabled or demoted has an invitation open", senders_stand)

    host_arranges = games.all_changes(before.games, (_, was, now) => {
      game.only_host_arranges(opened(was) else return true, opened(now), tx.user_id)
    })

    kept_arranging =
      tx.keeps_rule("only the host arranges a contest, before it starts", host_arranges)
    proved require kept_arranging

    stay_out =
      all_moves(before, after, (was, now) => game.keeps_the_removed_out(was, now, tx.user_id))
    kept_out = tx.keeps_rule("a removed player gets no seat", stay_out)
    proved require kept_out

    host_decides =
      all_moves(before, after, (was, now) => game.only_host_keeps_out(was, now, tx.user_id))
    kept_deciding =
      tx.keeps_rule("only the host keeps a player out, or lets them back in", host_decides)
    proved require kept_deciding

    history_stays = all_moves(before, after, (was, now) => game.keeps_history(was, now))
    kept_history = tx.keeps_rule("what has been played is never changed", history_stays)
    proved require kept_history

    own_moves = all_moves(before, after, (was, now) => game.only_own_moves(was, now, tx.user_id))
    kept_own_moves = tx.keeps_rule("nobody makes another player's move", own_moves)
    proved require kept_own_moves

    fair_wins = all_moves(before, after, (was, now) => game.highest_shout_wins(was, now))
    kept_wins = tx.keeps_rule("the highest shout takes the round's prize", fair_wins)
    proved require kept_wins

    // Each move in a round claims this. It's only guarded here, since no proof was found for a
    // rematch.
    true_marks = all_moves(before, after, (was, now) => game.records_the_winners(was, now))
    tx.guard_rule("a round is marked as won by those who took its prize", true_marks)

    fair_losses = all_moves(before, after, (was, now) => game.only_bluffers_lose_prizes(was, now))
    kept_prizes =
      tx.keeps_rule("only a bluffer loses a prize, when inspected or reckoned", fair_losses)
    proved require kept_prizes

    empty_starts = games.all_changes(before.games, (_, was, now) => {
      saved = opened(now) else return true
      earlier = opened(was) else return game.begins_empty(saved, tx.user_id)
      game.newcomers_bring_nothing(earlier, saved, tx.user_id)
    })

    kept_starts = tx.keeps_rule("a new contest or player begins with nothing", empty_starts)
    proved require kept_starts

    hosted_today = after.hosted_that_day(tx.user_id, tx.now)
    is_counted = before.hosted_that_day(tx.user_id, tx.now) < hosted_today <= max_hosted_in_a_day
    within_limit = games.all_changes(before.games, (_, was, now) => {
      was is not none or now is none or is_counted
    }) and hosted.all_changes(before.hosted, (_, was, now) => (was else 0) <= (now else 0))

    kept_limit = tx.keeps_rule("one account hosts only so many contests in a day", within_limit)
    proved require kept_limit

    true_findings =
      all_moves(before, after, (was, now) => game.inspections_are_true(was, now, tx.user_id))
    kept_findings =
      tx.keeps_rule("an inspection is made in turn, and its verdict is true", true_findings)
    proved require kept_findings

    fair_gains = all_moves(before, after, (was, now) => game.only_catches_move_prizes(was, now))
    kept_gains =
      tx.keeps_rule("between awards and the reckoning, only a catch moves a prize", fair_gains)
    proved require kept_gains

    tracked = all_moves(before, after, (was, now) => game.tracks_held_prizes(was, now))
    kept_track =
      tx.keeps_rule("a round's prize is held until it's taken, the latest first", tracked)
    proved require kept_track

    reckoned = all_moves(before, after, (was, now) => game.reckons_fairly(was, now))
    kept_reckoning =
      tx.keeps_rule("the reckoning is held at the end, by the final counts", reckoned)
    proved require kept_reckoning

    in_order = all_moves(before, after, (was, now) => game.keeps_to_the_rounds(was, now))
    kept_order = tx.keeps_rule("a contest goes through the rounds that its host set", in_order)
    proved require kept_order

    waited =
      all_moves(before, after, (was, now) => game.waits_for_everyone(was, now, tx.user_id, tx.now))
    kept_waiting = tx.keeps_rule("a stage lasts until all are done, or time is called", waited)
    proved require kept_waiting

    true_time =
      all_moves(before, after, (was, now) => game.keeps_true_time(was, now, tx.user_id, tx.now))
    kept_time = tx.keeps_rule("the wait runs from when a player finishes", true_time)
    proved require kept_time

    moving = all_moves(before, after, (was, now) => game.keeps_moving(was, now, tx.user_id))
    kept_moving = tx.keeps_rule("a player who finishes starts the wait, or ends the stage", moving)
    proved require kept_moving

    own_turns =
      all_moves(before, after, (was, now) => game.leaves_others_their_turn(was, now, tx.user_id))
    kept_turns = tx.keeps_rule("nobody uses up another player's turn", own_turns)
    proved require kept_turns
  }

  // This also runs on all the saved contests when a new release starts.
  fn invariants(before: State, after: State, edit checks: saved_state.Checks) {
    in_step = after.games.all_changes(before.games, (_, was, now) => {
      // A proof starts from any rows at all, though a start refuses one that's out of step.
      if opened(was) is some(earlier) and not game.is_in_step(earlier) { return true }
      game.is_in_step(opened(now) else return true)
    })

    kept_step = checks.keeps_rule("a player draws once and shouts once in each round", in_step)
    proved require kept_step
  }
}

fn still_stands(sender: Sender, accounts: members.Members) -> Bool {
  accounts.get(sender.id) is some(account) and not account.disabled and account.role >= sender.rank
}

// Returns whether the rule holds for each contest that was edited.
fn all_moves(before: State, after: State, rule: fn(Game, Game) -> Bool) -> Bool {
  after.games.all_changes(before.games, (_, was, now) => {
    rule(opened(was) else return true, opened(now) else return true)
  })
}

fn opened(row: SavedGame?) -> Game? {
  stored = try row
  try stored.read(private_rows.read_as(stored.owner))
}
