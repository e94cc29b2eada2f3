// The row of players, each under their latest shout.
import avatar { Avatar }
import icons { Icon }
import unicode
import ../../share/contest { Stage }
import ../../share/typed_text
import ../../src/board { Board, Seat }
import ./boards
import ../../src/moves

pub view Bar(board: Board) {
  <ul class="bar deep dark" aria-label="Players">
    for seat in board.seats { <Shucker board={board} seat={seat}/> }
  </ul>
}

view Shucker(board: Board, seat: Seat) {
  live has_won_round = seat.entries.last()?.won_prize == true
  live finding =
    board.findings.first_where(it => it.round == board.round and it.shucker_id == seat.id)

  <li class.you={seat.is_you}>
    <p class="bubble" class.heard={board.stage is :inspecting} class.highest={@has_won_round}>
      if boards.latest_shout(seat) is some(total) { "{total}!" } else { "…" }
    </p>
    <Avatar name={boards.unnumbered_name(seat)}/>
    <strong class="name" data-tip={seat.name}>
      if seat.is_you { "You" } else { <Name board={board} seat={seat}/> }
    </strong>
    <p class="holdings">
      <span class="prizes" data-tip="Prizes">
        <Icon name={icons.trophy}/><span class="sr-only">"Prizes: "</span>"{seat.prizes}"
      </span>
      <span class="inspections" data-tip="Inspections left">
        <Icon name={icons.search}/>
        <span class="sr-only">"Inspections left: "</span>
        "{seat.inspections_left}"
      </span>
    </p>
    <small class="doing">{doing(board.stage, seat.has_finished)}</small>
    if @finding is some(found) {
      if found.verdict is :clean {
        <strong class="stamp">"Clean"</strong>
      } else {
        <strong class="stamp caught">"Caught"</strong>
      }
    } else if seat.you_may_inspect {
      <button
        class="small"
        aria-label="Inspect {seat.name}"
        on.click={await Server.moves.inspect(board.code, board.round, seat.id)}
      >
        "Inspect"
      </button>
    }
  </li>
}

// A line that ends at a space looks just like one that ends in the middle of a word. So where two
// names differ only in their spaces, those are underlined.
view Name(board: Board, seat: Seat) {
  if board.seats.count(other => without_spaces(other.name) == without_spaces(seat.name)) > 1 {
    for i, word in unicode.words(seat.name) key i {
      if i > 0 { <u>" "</u> }
      {word}
    }
  } else {
    {seat.name}
  }
}

fn without_spaces(name: Str) -> List<Char> {
  typed_text.without_invisibles(name).chars.list().filter(c => not c.is_space())
}

table doing(stage: Stage, has_finished: Bool) -> Str {
  :shouting | false => "Shucking…"
  :shouting | true  => "Shout sealed"
  _         | false => "Deciding…"
  _         | true  => "Ready"
}
