import ../share/contest { Pace, Rounds }

const ids: [Str] = ["ann", "bo", "cy"]
pub const noon = Moment.epoch() + 12h

// Ann is the host.
pub fn lobby_of_three(rounds: Rounds = 3, has_reckoning: Bool = false) -> Game {
  var game = Game("ann", Settings { title: "Friday", rounds, pace: :brisk, has_reckoning }, noon)
  for id in ids { game.join(id) }
  game
}

pub fn game_of_three(rounds: Rounds = 3, has_reckoning: Bool = false) -> Game {
  var game = lobby_of_three(rounds, has_reckoning)
  game.start("ann", game.players.keys())
  game
}

// The lists are for Ann, Bo and Cy.
pub fn draw_and_shout(edit game: Game, draws: [Draw], shouts: [Total]) {
  for i, id in ids {
    game.draw(id, game.round, draws[i])
    game.shout(id, game.round, shouts[i], noon)
  }
}

pub fn end_round(edit game: Game) {
  for id in ids { game.be_ready(id, game.round, noon) }
}

fn prizes(game: Game) -> List<Int> { game.players.values().map(player => Int(player.prizes)) }

// ## Rounds

test "the highest shout takes the prize, and not the fullest tray" {
  var game = game_of_three()
  draw_and_shout(edit game, [12, 1, 5], [12, 13, 2])
  expect prizes(game) == [0, 1, 0]
}

test "each of those who tie takes a prize, even by repeating a shout" {
  var game = game_of_three()
  draw_and_shout(edit game, [3, 4, 5], [3, 15, 5])
  end_round(edit game)
  draw_and_shout(edit game, [3, 4, 5], [15, 15, 14])
  expect prizes(game) == [1, 2, 0]
}

test "a shout can't go down" {
  var game = game_of_three()
  draw_and_shout(edit game, [3, 4, 5], [10, 4, 5])
  end_round(edit game)
  game.draw("ann", 2, 1)
  expect game.shout("ann", 2, 9, noon) fails :shout_went_down
  game.shout("ann", 2, 10, noon)
}

test "a player draws once, and then shouts once" {
  var game = game_of_three()
  expect game.shout("ann", 1, 5, noon) fails :not_drawn
  game.draw("ann", 1, 2)
  expect game.draw("ann", 1, 12) fails :already_drawn
  game.shout("ann", 1, 5, noon)
  expect game.shout("ann", 1, 6, noon) fails :already_shouted
  expect game.be_ready("ann", 1, noon) fails :out_of_turn
  expect game.draw("mal", 1, 2) fails :not_playing
}

test "a contest lasts for the rounds that its host set" {
  var game = lobby_of_three(rounds: 2)
  expect game.draw("ann", 0, 2) fails :not_started
  game.start("ann", game.players.keys())
  for round in 1..=2 {
    expect game.round == round and game.stage is :shouting
    expect game.draw("ann", round - 1, 2) fails :out_of_turn
    draw_and_shout(edit game, [1, 1, 1], [1, 1, 1])
    expect game.stage is :inspecting
    end_round(edit game)
  }

  expect game.draw("ann", each(2, 3), 2) fails :is_over
}

// ## Inspections

test "an inspection takes a prize only if the shout is above the count" {
  var game = game_of_three()
  (shout, after) = each((7, [1, 0, 0]), (8, [1, 0, 0]), (9, [0, 1, 0]))
  draw_and_shout(edit game, [8, 1, 1], [shout, 1, 1])
  game.inspect("bo", 1, "ann")
  expect prizes(game) == after
  expect ids.map(id => game.inspections_left(id)) == [2, 1, 2]
}

test "a shucker who has caught up is clean, whatever they claimed earlier" {
  var game = game_of_three()
  draw_and_shout(edit game, [2, 1, 1], [11, 1, 1])
  end_round(edit game)
  draw_and_shout(edit game, [9, 1, 1], [11, 2, 2])
  game.inspect("bo", 2, "ann")
  expect game.inspections[0].verdict is :clean and prizes(game) == [2, 0, 0]
}

test "an honest start doesn't save a later bluff, which costs one prize" {
  var game = game_of_three()
  draw_and_shout(edit game, [9, 1, 1], [9, 1, 1])
  end_round(edit game)
  draw_and_shout(edit game, [1, 1, 1], [30, 2, 2])
  game.inspect("cy", 2, "ann")
  expect prizes(game) == [1, 0, 1]
}

test "a catch takes the latest round's prize that's still held, and then one from a catch" {
  var game = game_of_three(rounds: 4)
  for round in 1..=2 {
    draw_and_shout(edit game, [1, 1, 1], [20, 1, 10 * round])
    if round == 2 { game.inspect("ann", 2, "cy") }
    end_round(edit game)
  }

  draw_and_shout(edit game, [1, 1, 1], [20, 1, 30])
  expect game.players["ann"].rounds_held == [1, 2] and prizes(game) == [3, 0, 1]
  game.inspect("bo", 3, "ann")
  expect game.players["ann"].rounds_held == [1] and prizes(game) == [2, 1, 1]
  end_round(edit game)
  draw_and_shout(edit game, [1, 1, 1], [20, 9, 30])
  game.inspect("cy", 4, "bo")
  expect game.players["cy"].rounds_held == [3, 4] and prizes(game) == [2, 0, 3]
}

test "a bluffer with no prize is exposed, and the inspector gains nothing" {
  var game = game_of_three()
  draw_and_shout(edit game, [1, 1, 12], [5, 1, 12])
  game.inspect("bo", 1, "ann")
  expect game.inspections[0].verdict is :caught_with_no_prize and prizes(game) == [0, 0, 1]
}

test "a player has two inspections for the whole contest" {
  var game = game_of_three()
  draw_and_shout(edit game, [1, 1, 1], [1, 1, 1])
  expect game.inspect("ann", 1, each("ann", "mal")) fails :not_a_rival
  game.inspect("ann", 1, "bo")
  game.inspect("ann", 1, "cy")
  end_round(edit game)
  expect game.inspect("bo", 2, "ann") fails :out_of_turn
  draw_and_shout(edit game, [1, 1, 1], [2, 2, 2])
  expect game.inspect("ann", 2, "bo") fails :no_inspections
}

test "a tray is inspected once a round, and whoever comes second keeps their inspection" {
  var game = game_of_three()
  for round in 1..=2 {
    draw_and_shout(edit game, [1, 1, 1], [50, 1, 1])
    game.inspect("bo", round, "ann")
    expect game.inspect("cy", round, "ann") fails :already_inspected
    end_round(edit game)
  }

  expect game.inspections_left("cy") == 2 and prizes(game) == [0, 2, 0]
}

// ## Calling time

test "time can be called a minute after the first player finishes, by one who has finished" {
  var game = game_of_three()
  for i, id in ids[..2] {
    game.draw(id, 1, 5)
    game.shout(id, 1, 5, noon + 1h + 30s * i)
  }

  expect game.call_time("ann", 1, :shouting, noon + 1h + 59s) fails :too_soon
  expect game.call_time("cy", 1, :shouting, noon + 2h) fails :not_finished
  game.call_time("bo", 1, :shouting, noon + 1h + 1m)

  // The next stage has a minute of its own.
  game.be_ready("ann", 1, noon + 3h)
  expect game.call_time("ann", 1, :shouting, noon + 4h) fails :out_of_turn
  expect game.call_time("ann", 1, :inspecting, noon + 3h) fails :too_soon
}

// The rules on each save read the same table of paces as the game does, so they can't check it.
test "the table waits for as long as its host was told" {
  (pace, label, patience) = each(
    (Pace.brisk, "a minute", 1m),
    (Pace.relaxed, "ten minutes", 10m),
    (Pace.tidal, "a day", 24h),
  )
  var game = lobby_of_three()
  game.change_settings("ann", Settings { ..game.settings, pace })
  game.start("ann", game.players.keys())
  game.draw("ann", 1, 5)
  game.shout("ann", 1, 5, noon)
  expect pace.label == label
  expect game.call_time("ann", 1, :shouting, noon + patience - 1ms) fails :too_soon
  game.call_time("ann", 1, :shouting, noon + patience)
}

test "a late player repeats their last shout, and keeps only what they had drawn" {
  var game = game_of_three()
  draw_and_shout(edit game, [3, 4, 5], [3, 20, 6])
  end_round(edit game)
  game.draw("ann", 2, 7)
  game.shout("ann", 2, 10, noon)
  game.draw("bo", 2, 2)
  game.call_time("ann", 2, :shouting, noon + 1m)
  expect ids.filter_map(id => game.known_shout(id, id, 2)) == [10, 20, 6]
  expect ids.filter_map(id => game.known_count(id, id, 2)) == [10, 6, 5]
  expect prizes(game) == [0, 2, 0]

  end_round(edit game)
  draw_and_shout(edit game, [1, 1, 8], [11, 20, 13])
  expect game.known_count("cy", "cy", 3) == 13
}

// ## The reckoning

test "a tied winner who made it up keeps a prize from passing, even after losing theirs" {
  var game = game_of_three(rounds: 2, has_reckoning: true)
  draw_and_shout(edit game, [4, 1, 3], [9, 9, 3])
  game.inspect("cy", 1, "ann")
  end_round(edit game)
  draw_and_shout(edit game, [6, 1, 3], [10, 9, 6])
  expect prizes(game) == [1, 1, 1]
  end_round(edit game)
  expect prizes(game) == [1, 0, 1]
}

test "a shout of 0 that was filled in is made up, and can take a prize" {
  var game = game_of_three(rounds: 1, has_reckoning: true)
  game.draw("ann", 1, 4)
  game.shout("ann", 1, 5, noon)
  game.call_time("ann", 1, :shouting, noon + 1m)
  end_round(edit game)
  expect prizes(game) == [0, 1, 1]
}

// ## Sight

test "a shout is sealed until everyone has shouted" {
  var game = game_of_three()
  for id in ids {
    expect game.known_shout("bo", "ann", 1) is none
    game.draw(id, 1, 4)
    game.shout(id, 1, 7, noon)
    expect game.known_shout("ann", "ann", 1) == 7
  }

  expect game.known_shout("bo", "ann", 1) == 7
}

test "a count is its owner's secret until the contest is over" {
  var game = game_of_three(rounds: 2)
  draw_and_shout(edit game, [3, 4, 5], [3, 4, 5])
  end_round(edit game)
  expect game.known_count("bo", "bo", 2) is none
  draw_and_shout(edit game, [1, 7, 1], [3, 4, 5])
  expect game.known_count("bo", "bo", 2) == 11
  expect game.known_count("ann", "bo", each(1, 2)) is none
  end_round(edit game)
  expect game.known_count("ann", "bo", 1) == 4 and game.known_count("ann", "bo", 2) == 11
}

test "an inspection shows one tray, in one round, to its inspector" {
  var game = game_of_three()
  for round in 1..=3 {
    draw_and_shout(edit game, [3, 4, 5], [20, 20, 20])
    if round == 2 { game.inspect("ann", 2, "bo") }
    if round < 3 { end_round(edit game) }
  }

  expect game.known_count("ann", "bo", 2) == 8
  expect game.known_count("ann", "bo", each(1, 3)) is none
  expect game.known_count("ann", "cy", 2) is none
  expect game.known_count("cy", "bo", 2) is none
  expect game.known_count("bo", "ann", 2) is none
}

// ## Any play at all

type Who = Int where 0 <= it <= 2
type Move = draw(Draw) | shout(Total) | inspect(Who) | be_ready | hurry

test "whatever is played, no prize goes missing and one player can finish alone" (
  moves: List<(Who, Move)>,
  last: Who,
) {
  var game = game_of_three(rounds: 4)
  for (who, move) in moves {
    attempt(edit game, ids[who], move) catch _ {}
  }

  while game.stage is not :over { hurry(edit game, ids[last]) }

  expect prizes(game).sum() == game.players.values().sum(player => player.rounds_won.size)
  expect game.players.all((_, player) => player.draws.size == 4 and player.shouts.size == 4)
  for round in 1..=4 {
    expect game.players.any((_, player) => player.rounds_won.has(round))
  }
}

fn attempt(edit game: Game, id: Str, move: Move) {
  match move {
    :draw(oysters) => game.draw(id, game.round, oysters)
    :shout(total) => game.shout(id, game.round, total, noon)
    :inspect(rival) => game.inspect(id, game.round, ids[rival])
    :be_ready => game.be_ready(id, game.round, noon)
    :hurry => hurry(edit game, id)
  }
}

// Makes whichever moves the player has left in this stage, and calls time on the others.
fn hurry(edit game: Game, id: Str) {
  (round, stage) = (game.round, game.stage)
  if stage is :shouting {
    game.draw(id, round, 1) catch :already_drawn {}
    game.shout(id, round, game.players[id].latest_shout(), noon) catch :already_shouted {}
  } else {
    game.be_ready(id, round, noon)
  }

  if game.stage == stage { game.call_time(id, round, stage, noon + 1m) }
}

// ## Cheats

// Changes that skip the moves' checks, for state.tests to try on the rules. They're here because
// they write a game's private fields, which only its own test module can. Each does one thing, to
// whichever player or round it's given, so list several before you add a case.
pub type Cheat =
  // The settings
  | set_rounds(Rounds)
  | set_reckoning(Bool)
  // The seats
  | add_seat(Text)
  | free_seat(Text)
  | list_as_removed(Text)
  | forget_removals
  // Draws and shouts
  | add_draw(Text, Draw)
  | add_shout(Text, Total)
  | set_draws(Text, List<Draw>)
  | set_shouts(Text, List<Total>)
  // Inspections
  | record(Inspection)
  | forget_inspections
  // Prizes
  | give_prize_to(Text)
  | take_prize_from(Text)
  | mark_won(Text, List<Size>)
  | mark_held(Text, List<Size>)
  | mark_forfeited(Text, List<Size>)
  | mark_passed(Text, List<Size>)
  | reckon
  // Moving on
  | mark_ready(Text, Size)
  | wait_since(Moment?)
  | go_to(Stage, Size)
  | end_stage

pub fn cheat(edit game: Game, how: Cheat) {
  match how {
    :set_rounds(rounds) => game.settings.rounds = rounds
    :set_reckoning(is_on) => game.settings.has_reckoning = is_on

    :add_seat(id) => game.players[id] = Player {}
    :free_seat(id) => game.players.retain((seated, _) => seated != id)
    :list_as_removed(id) => game.removed.add(id)
    :forget_removals => game.removed.clear()

    :add_draw(id, oysters) => game.players[id].draws.push(oysters)
    :add_shout(id, total) => game.players[id].shouts.push(total)
    :set_draws(id, draws) => game.players[id].draws = draws
    :set_shouts(id, shouts) => game.players[id].shouts = shouts

    :record(made) => game.inspections.push(made)
    :forget_inspections => game.inspections.clear()

    :give_prize_to(id) => game.players[id].prizes += 1
    :take_prize_from(id) => {
      _ = game.players[id].rounds_held.pop()
      game.players[id].prizes -= 1
    }
    :mark_won(id, rounds) => game.players[id].rounds_won = rounds
    :mark_held(id, rounds) => game.players[id].rounds_held = rounds
    :mark_forfeited(id, rounds) => game.players[id].rounds_forfeited = rounds
    :mark_passed(id, rounds) => game.players[id].rounds_passed = rounds
    :reckon => reckon(edit game.players, game.round)

    :mark_ready(id, round) => game.players[id].ready_round = round
    :wait_since(moment) => game.waiting_since = moment
    :go_to(stage, round) => {
      game.stage = stage
      game.round = round
    }
    :end_stage => {
      fill_in_missed_moves(edit game.players, game.round)
      game.end_stage()
    }
  }
}
