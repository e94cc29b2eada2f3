// Plays whole contests, and compares the prizes and their notes with a plain model that follows
// each one from hand to hand. It's written from the rules in NOTES.md, and shares no code with the
// game.
import ../share/contest { PrizeNote, Settings }
import ./game { Game, noon }

// The numbers are small, so that shouts often tie and are often just made up or just not.
type Few = Int where 0 <= it <= 4
type Seat = Int where 0 <= it <= 7
type Seats = Int where 2 <= it <= 8

// `raise` is added to the player's last shout.
data Turn { oysters: Few, raise: Few }

// A player without a turn is absent, and so is left to whoever calls time.
data Round { first_turn: Turn, other_turns: List<Turn>, inspections: List<(Seat, Seat)> }

data Prize { round: Int, holder: Int, is_from_catch: Bool = false }

// Each list has an item for each seat, and `shouts` has one such list for each round.
data Model {
  counts: List<Int>,
  shouts: List<List<Int>> = [],
  prizes: List<Prize> = [],
  // These two go by viewer and shucker. Opened trays are closed when the next round begins.
  least_counts: Map<(Int, Int), Int> = Map(),
  open_trays: Set<(Int, Int)> = Set(),
}

fn Model.winners(self, round: Int) -> List<Int> {
  shouts = @shouts[round - 1]
  @seats().filter(seat => shouts[seat] == shouts.max())
}

fn Model.seats(self) -> List<Int> { List.filled_by(@counts.size, seat => Int(seat)) }

fn Model.last_shout(self, seat: Int) -> Int { @shouts.last().map(shouts => shouts[seat]) else 0 }

fn Model.is_made_up(self, seat: Int, round: Int) -> Bool {
  @shouts[round - 1][seat] <= @counts[seat]
}

fn Model.hear(edit self, turns: [Turn]) {
  var shouts = @seats().map(seat => @last_shout(seat))
  for seat, turn in turns { shouts[seat] += turn.raise }
  @shouts.push(shouts)
  round = @shouts.size
  for holder in @winners(round) { @prizes.push(Prize { round, holder }) }
}

fn Model.inspect(edit self, inspector: Int, shucker: Int) {
  @open_trays.add((inspector, shucker))
  @learn(inspector, shucker, @counts[shucker])
  if @last_shout(shucker) <= @counts[shucker] {
    for viewer in @seats() { @learn(viewer, shucker, @last_shout(shucker)) }
    return
  }

  won = @prizes.find_last_where(prize => prize.holder == shucker and not prize.is_from_catch)
  at = won else (@prizes.find_where(prize => prize.holder == shucker) else return)
  @prizes[at] = Prize { round: @prizes[at].round, holder: inspector, is_from_catch: true }
}

fn Model.learn(edit self, viewer: Int, shucker: Int, count: Int) {
  edit least = @least_counts.get_or_insert((viewer, shucker), 0)
  least = max(least, count)
}

fn Model.note(self, viewer: Int, seat: Int, round: Int, is_over: Bool) -> PrizeNote? {
  if round > @shouts.size or not @winners(round).has(seat) { return none }
  if not @prizes.has(Prize { round, holder: seat }) { return :taken_away }
  total = @shouts[round - 1][seat]
  if is_over or viewer == seat or @open_trays.has((viewer, seat)) {
    if @is_made_up(seat, round) { return :made_up }
    return if is_over { none } else { :short(total - @counts[seat]) }
  }

  if total <= (@least_counts.get((viewer, seat)) else 0) { :made_up } else { none }
}

fn Model.forfeits(self) -> List<Prize> {
  @prizes.filter(prize => not prize.is_from_catch and not @is_made_up(prize.holder, prize.round))
}

fn Model.passes(self) -> List<Prize> {
  var passed = List<Prize>()
  for i, shouts in @shouts {
    round = i + 1
    if not @forfeits().any(prize => prize.round == round) { continue }
    if @winners(round).any(seat => @is_made_up(seat, round)) { continue }
    made_up = @seats().filter(seat => @is_made_up(seat, round))
    highest = made_up.map(seat => shouts[seat]).max()
    for holder in made_up {
      if shouts[holder] == highest { passed.push(Prize { round, holder }) }
    }
  }

  passed
}

fn rounds_of(prizes: [Prize], seat: Int) -> List<Int> {
  prizes.filter(prize => prize.holder == seat).map(prize => prize.round)
}

test "any contest ends as a plain model of the rules ends it" (
  seats: Seats,
  first: Round,
  others: List<Round>,
) {
  has_reckoning = each(true, false)
  rounds = [first] + others[..min(others.size, 11)]
  settings = Settings { title: "Friday", rounds: rounds.size, pace: :brisk, has_reckoning }
  var game = Game("0", settings, noon), model = Model { counts: List.filled(seats, 0) }
  for seat in 0..seats { game.join("{seat}") }
  game.start("0", game.players.keys())
  for round in rounds {
    play(edit game, edit model, round)
    for seat in 0..seats {
      player = game.players["{seat}"]
      expect player.prizes == rounds_of(model.prizes, seat).size
      expect player.rounds_forfeited.is_empty() and player.rounds_passed.is_empty()
    }

    game.be_ready("0", game.round, noon)
    game.call_time("0", game.round, :inspecting, noon + 1m)
  }

  compare_notes(game, model)
  (forfeits, passes): (List<Prize>, List<Prize>) = if has_reckoning {
    (model.forfeits(), model.passes())
  } else {
    ([], [])
  }

  for seat in 0..seats {
    (player, lost, gained) =
      (game.players["{seat}"], rounds_of(forfeits, seat), rounds_of(passes, seat))
    expect player.rounds_forfeited.map(round => Int(round)) == lost
    expect player.rounds_passed.map(round => Int(round)) == gained
    expect player.prizes == rounds_of(model.prizes, seat).size - lost.size + gained.size
  }
}

// Plays a round up to the end of its inspections.
fn play(edit game: Game, edit model: Model, round: Round) {
  seats = model.counts.size
  turns = [round.first_turn] + round.other_turns[..min(round.other_turns.size, seats - 1)]
  model.open_trays = Set()
  compare_notes(game, model)
  for seat, turn in turns {
    game.draw("{seat}", game.round, turn.oysters)
    model.counts[seat] += turn.oysters
  }

  compare_notes(game, model)
  model.hear(turns)
  for seat in 0..turns.size {
    game.shout("{seat}", game.round, model.last_shout(seat), noon)
  }

  if turns.size < seats { game.call_time("0", game.round, :shouting, noon + 1m) }
  compare_notes(game, model)
  for (one, other) in round.inspections {
    (inspector, shucker) = (one % seats, other % seats)
    game.inspect("{inspector}", game.round, "{shucker}") catch _ { continue }
    model.inspect(inspector, shucker)
    compare_notes(game, model)
  }
}

// Compares every cell of every player's sheet.
fn compare_notes(game: Game, model: Model) {
  rounds = List.filled_by(game.round, i => Size(i + 1))
  for viewer in model.seats() {
    for seat in model.seats() {
      notes = rounds.map(round => game.known_note("{viewer}", "{seat}", round))
      if game.settings.has_reckoning {
        expect notes == rounds.map(round => model.note(viewer, seat, round, game.stage is :over))
      } else {
        expect notes.all(note => note is none)
      }

      if viewer == seat {
        expect notes.count(note => note is some(:short(_))) == game.prizes_not_made_up("{viewer}")
      }
    }
  }
}
