// What the closing reckoning took and gave, round by round.
import icons { Icon }
import ../../src/board { Board }
import ./boards

pub view Reckoning(board: Board) {
  live has_forfeits = board.seats.any(seat => seat.entries.any(entry => entry.forfeited_prize))

  <section class="reckoning">
    <h2>"The reckoning"</h2>
    if @has_forfeits {
      <ul>
        for round in 1..=board.round { <RoundLines board={board} round={round}/> }
      </ul>
    } else {
      <p class="muted">"No prize was forfeited."</p>
    }
  </section>
}

view RoundLines(board: Board, round: Int) {
  live forfeiters = board.seats.filter(seat => seat.entries[round - 1].forfeited_prize)
  live takers = board.seats.filter(seat => seat.entries[round - 1].was_passed_prize)

  for i, seat in @forfeiters {
    shout = seat.entries[round - 1].shout else panic("every shout has been heard")
    count = boards.count_after(seat, board.round)
    <li class="forfeit" class.opens-round={i == 0}>
      <Icon name={icons.ban}/>
      <span>
        "Round {round}: {seat.name} forfeits a prize ({shout} shouted, {count} opened in all)."
      </span>
    </li>
  }
  for seat in @takers {
    shout = seat.entries[round - 1].shout else panic("every shout has been heard")
    <li>
      <Icon name={icons.diamond}/>
      <span>"Round {round}: {seat.name} takes a prize with {shout}."</span>
    </li>
  }
}
