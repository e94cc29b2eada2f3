// The end of a contest: who won, and what was really in each tray.
import avatar { Avatar }
import icons { Icon }
import router
import ../../src/board { Board, Seat }
import ./boards
import ./chart { Chart, Legend }
import ./history { History }
import ./reckoning { Reckoning }
import ../../src/hosting

pub view ClosingView(board: Board) {
  live standings = board.seats.sorted_by(seat => seat.place)
  live winners = board.seats.filter(seat => seat.place == 1)

  <div class="result deep dark">
    <Icon name={icons.trophy} class="cup"/>
    <h1>
      "{boards.names_of(@winners)} " if @winners.size == 1 { "wins!" } else { "share the win!" }
    </h1>
    <p>"{boards.title(board)} · {board.round.with_noun("round", "rounds")}"</p>
    <button
      on.click={
        code = await Server.hosting.rematch(board.code)
        router.push("/contests/{code}")
      }
    >
      <Icon name={icons.rotate_ccw}/>
      if board.rematch_host is some(host) { "Join {host}'s rematch" } else { "Play again" }
    </button>
  </div>
  if board.settings.has_reckoning { <Reckoning board={board}/> }
  <section>
    <h2>"What they shouted, and what they shucked"</h2>
    <Legend has_reckoning={board.settings.has_reckoning}/>
    <ol class="standings">
      for seat in @standings { <Standing board={board} seat={seat}/> }
    </ol>
  </section>
  <History board={board}/>
}

view Standing(board: Board, seat: Seat) {
  <li class="card">
    <div class="heading">
      <Avatar name={boards.unnumbered_name(seat)}/>
      <h3>"{seat.place}. {seat.name}"</h3>
      <span class="badge" class.first={seat.place == 1}>
        {seat.prizes.with_noun("prize", "prizes")}
      </span>
    </div>
    <Chart board={board} seat={seat}/>
    <p class="story muted">{story(board, seat)}</p>
  </li>
}

fn story(board: Board, seat: Seat) -> Text {
  bluffs = seat.entries.map(boards.bluff_of)
  boldest = bluffs.max() else 0
  if boldest == 0 { return "Never shouted an oyster too many." }
  rounds = bluffs.count(bluff => bluff > 0).with_noun("round", "rounds")
  catches = board.findings.count(it => it.shucker_id == seat.id and it.verdict is not :clean)
  caught = match catches {
    0 => "Never caught"
    1 => "Caught once"
    else => "Caught {catches} times"
  }

  owed = bluffs.last() else 0
  ending = if owed == 0 {
    "made it all up by the end"
  } else {
    "still owes {owed.with_noun("oyster", "oysters")}"
  }

  "Ran ahead in {rounds}, by up to {boldest}. {caught}, and {ending}."
}
