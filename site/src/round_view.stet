// A round in play: the players along the top, and under them your turn and your tray.
import icons { Icon }
import ../../src/board { Board, Seat }
import ../../src/moves
import ./bar { Bar }
import ./boards
import ./countdown { Countdown }
import ./findings { Findings }
import ./history { History }
import ./how_to_play { HowToPlay }
import ./shout_turn { ShoutTurn }
import ./tray { Tray }

pub view RoundView(board: Board, you: Seat) {
  <header>
    <h1>{boards.title(board)}</h1>
    <div class="progress">
      <strong>"Round {board.round} of {board.settings.rounds}"</strong>
      for round in 1..=board.settings.rounds {
        <i class.past={round < board.round} class.now={round == board.round}></i>
      }
      if board.settings.has_reckoning { <span class="badge">"Ends with a closing reckoning"</span> }
    </div>
  </header>
  <Bar board={board}/>
  <div class="station">
    if board.stage is :shouting and boards.has_drawn(you) and not you.has_finished {
      <ShoutTurn key={board.round} board={board} you={you}/>
    } else {
      <div class="turn card" aria-live="polite" tabindex="-1">
        if board.stage is :inspecting {
          <Inspecting board={board} you={you}/>
        } else if you.has_finished {
          <h2>"Your shout of {boards.latest_shout(you) else 0} is sealed"</h2>
          <p class="muted">"All the shouts are heard at once."</p>
          <Waiting board={board}/>
        } else {
          <Shucking board={board}/>
        }
        if board.time_left is some(left) {
          <Countdown board={board} time_left={left} has_finished={you.has_finished}/>
        }
      </div>
      <Tray
        count={boards.count_after(you, board.round)}
        shout={boards.latest_shout(you) else 0}
        prizes_not_made_up={board.your_prizes_not_made_up}
      />
    }
  </div>
  if board.round > 1 or board.stage is :inspecting { <History board={board}/> }
  <HowToPlay has_reckoning={board.settings.has_reckoning}/>
}

view Shucking(board: Board) {
  <h2>
    if board.round == board.settings.rounds { "Last round. Knives out!" } else { "Knives out!" }
  </h2>
  <p class="muted">"You'll open from 1 to 12 oysters, and nobody else will see how many."</p>
  <button class="loud" on.click={await Server.moves.draw(board.code, board.round)}>
    <Icon name={icons.shell}/>"Shuck"
  </button>
}

view Inspecting(board: Board, you: Seat) {
  live winners = board.seats.filter(seat => seat.entries.last()?.won_prize == true)
  live findings = board.findings.filter(finding => finding.round == board.round)

  <h2>
    match @winners {
      [winner] if winner.is_you => "You take this round's prize"
      [winner] => "{winner.name} takes this round's prize"
      [first, second] => "{first.name} and {second.name} tie, and each takes a prize"
      else => "{@winners.size} players tie, and each takes a prize"
    }
  </h2>
  if not @findings.is_empty() { <Findings board={board} findings={@findings}/> }
  if board.seats.any(seat => seat.you_may_inspect) {
    <p class="muted">
      "Smell a bluff? Inspect a rival above. You have {you.inspections_left.with_noun("inspection", "inspections")} left."
    </p>
  } else if you.inspections_left == 0 {
    <p class="muted">"You've used both of your inspections."</p>
  }
  if you.has_finished {
    <Waiting board={board}/>
  } else {
    <button class="loud" on.click={await Server.moves.be_ready(board.code, board.round)}>
      if board.round < board.settings.rounds {
        "Ready for round {board.round + 1}"
      } else {
        "Ready for the reveal"
      }
    </button>
  }
}

view Waiting(board: Board) {
  <p class="waiting">
    "Waiting for {boards.names_of(board.seats.filter(seat => not seat.has_finished))}."
  </p>
}
