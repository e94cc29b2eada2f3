// Choosing a shout. The tray shows what it would leave to catch up, as it's typed.
import icons { Icon }
import widgets/dialog
import ../../share/contest { Total, max_draw, max_shout }
import ../../src/board { Board, Seat }
import ../../src/moves
import ./boards
import ./countdown { Countdown }
import ./odds
import ./tray { Tray }

pub view ShoutTurn(board: Board, you: Seat) {
  live count = boards.count_after(you, board.round)
  live drawn = @count - boards.count_after(you, board.round - 1)
  live lowest = boards.latest_shout(you) else 0
  live to_beat = board.seats.filter(seat => not seat.is_you).filter_map(boards.latest_shout).max()
  var typed = Total.of(max(@count, @lowest))
  live total: Int = @typed else @lowest
  live is_allowed = @typed is some(chosen) and chosen >= @lowest

  fn choose(wanted: Int) { @typed = Total.of(wanted.clamp(@lowest, max_shout)) }

  fn shout() {
    chosen = @typed else return
    round = board.round

    // A shout can't be taken back, so one that looks like a slip of the thumb gets a second look.
    if chosen > max(@lowest, board.settings.rounds * max_draw) {
      detail = "Your tray can never catch up, and a shout can't go down."
      if not await dialog.confirm(
        "Really shout {chosen}?",
        detail: detail,
        accept: "Shout it anyway",
      ) {
        return
      }
    }

    await Server.moves.shout(board.code, round, chosen)
  }

  <form class="turn card" data-never-store="" on.submit={await shout()}>
    <h2>"You opened {@drawn}. What's your shout?"</h2>
    <div class="stepper">
      <button
        type="button"
        aria-label="One less"
        disabled={@total <= @lowest}
        on.click={choose(@total - 1)}
      >
        <Icon name={icons.minus}/>
      </button>
      <div>
        <input
          aria-label="Your running total"
          inputmode="numeric"
          autocomplete="off"
          value={edit @typed}
          required
        />
      </div>
      <button type="button" aria-label="One more" on.click={choose(@total + 1)}>
        <Icon name={icons.plus}/>
      </button>
    </div>
    <div class="picks row">
      if @lowest > 0 {
        <button type="button" class="small" on.click={choose(@lowest)}>"Hold at {@lowest}"</button>
      }
      if @count > @lowest {
        <button type="button" class="small" on.click={choose(@count)}>"The truth: {@count}"</button>
      }
      if @to_beat is some(highest) and highest >= max(@count, @lowest) and highest < max_shout {
        <button type="button" class="small" on.click={choose(highest + 1)}>
          "Top last round: {highest + 1}"
        </button>
      }
    </div>
    <p class="risk" class.bluff={@total > @count or not @is_allowed}>
      {risk(@typed, @lowest, @count, board.round)}
    </p>
    if board.settings.has_reckoning {
      <p class="chance">
        if @is_allowed and @total > @count {
          {odds.chance_in_words(@total - @count, board.settings.rounds - board.round)}
        }
      </p>
    }
    <button class="loud" disabled={not @is_allowed}>
      <Icon name={icons.megaphone}/>"Shout it!"
    </button>
    if board.time_left is some(left) {
      <Countdown board={board} time_left={left} has_finished={false}/>
    }
  </form>
  <Tray
    count={@count}
    shout={max(@total, @lowest)}
    prizes_not_made_up={board.your_prizes_not_made_up}
    fresh={@drawn}
  />
}

fn risk(typed: Total?, lowest: Int, count: Int, round: Int) -> Text {
  total = typed else return "Shout a whole number from 0 to {max_shout}."
  if total < lowest {
    return "You've already shouted {lowest}, and a shout can't go down."
  }

  if total <= count { return "Your tray covers that. No inspection can hurt you." }
  if total > round * max_draw {
    return "No tray can hold more than {round * max_draw} yet. Everyone will know."
  }

  "That's {total - count} ahead of your tray. An inspection would catch you."
}
