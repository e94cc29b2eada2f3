// The limits and the vocabulary of a contest, which the server and the page both use.

pub const min_players = 2
pub const max_players = 8
pub const max_rounds = 12
pub const max_draw = 12
pub const max_shout = 999
pub const inspections_each = 2

// A form shows the message that follows each `where`.
pub type Title = Text
  where not it.is_blank() and it.char_count() <= 50, "Name the contest in up to 50 characters."

pub type Rounds = Int where 1 <= it <= max_rounds, "Choose from 1 to 12 rounds."

// The oysters that a player opens in one round. It's 0 only for someone who missed the round.
pub type Draw = Int where 0 <= it <= max_draw

// A running total, as it's shouted.
pub type Total = Int where 0 <= it <= max_shout, "Shout a whole number from 0 to 999."

// How long the table waits for a slow player before anyone may call time.
pub table Pace | patience: Duration | label: Str {
  brisk        | 1m                 | "a minute"
  relaxed      | 10m                | "ten minutes"
  tidal        | 24h                | "a day"
}

// The default is for the contests that were saved before there was a reckoning.
pub data Settings { title: Title, rounds: Rounds, pace: Pace, has_reckoning: Bool = false }

// Each round has its shouting and then its inspecting.
pub type Stage = lobby | shouting | inspecting | over

// What an inspection found. Only `caught` moves a prize.
pub type Verdict = clean | caught | caught_with_no_prize

// How the prize that a shout won stands, as the sheet notes it.
pub type PrizeNote = taken_away | made_up | short(oysters: Int)
