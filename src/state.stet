// What the server saves. Rows are held in memory, and each change is synced to a log on disk before
// the reply is sent.
part state/rules

import calls
import time
import server/members
import server/private_rows { Private }
import server/saved_state
import server/store
import ./game { Game }
import ./roles { Role }

// A form shows the message that follows each `where`.
pub type UserName = Text
  where not it.is_blank() and it.char_count() <= 100, "Enter a name of up to 100 characters."

// Contests are kept for good, so without a limit one account could fill the server.
const max_hosted_in_a_day = 200

// A contest's owner is its own code, since its players share it.
pub type SavedGame = Private<Game>

pub data GameIndexes { player: store.Index<(Text, Moment)> }

pub GameIndexes is store.Indexes<Text, SavedGame> {
  fn add_keys(edit self, _code: Text, stored: SavedGame) {
    game = stored.read_for_index(@player)
    for id, _ in game.players { @player.add((id, game.opened)) }
  }
}

// Who last sent an invitation, and the rank that they had then.
pub data Sender { id: Text, rank: Int }

pub type State {
  // By user id. Show these to others, and not email addresses.
  pub names: store.Table<Text, UserName> = store.Table(),
  pub games: store.Table<Text, SavedGame, store.InMemory, GameIndexes> = store.Table(),  // by code
  // How many contests each user has opened on each date, in UTC.
  pub hosted: store.Table<(Text, time.Date), Int> = store.Table(),
  // By the id of whoever was invited, until they accept. The oldest invitations have no row.
  pub senders: store.Table<Text, Sender> = store.Table(),
}

pub State is store.Tables

fn State.hosted_that_day(self, user_id: Str, moment: Moment) -> Int {
  @hosted.get((user_id, time.date(moment))) else 0
}

pub fn State.add_game(edit self, code: Str, take game: Game) {
  if @games.has(code) {
    fail calls.invalid("That drew a code that's in use. Please try again.")
  }

  hosted = @hosted_that_day(game.host_id, game.opened)
  if hosted >= max_hosted_in_a_day {
    fail calls.invalid(
      "You've hosted {max_hosted_in_a_day} contests today. Try again tomorrow, or let a friend host."
    )
  }

  @hosted.put((game.host_id, time.date(game.opened)), hosted + 1)
  @games.insert(code, Private(code, game))
}

pub const database = saved_state.Database<State>.new()

// Users sign in with an email address that they've shown is theirs. Their session is in a cookie.
pub const store_options: saved_state.Options = saved_state.Options {
  members: members.Options {
    token_transport: :cookie,
    names: :confirmed_emails,
    // So that an admin who leaves can be removed by another.
    top_role: Role.admin.rank(),
  },
}
