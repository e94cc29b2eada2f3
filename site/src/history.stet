// The contest so far: every round's shouts, and every inspection.
import fields
import icons { Icon }
import extra/data_table
import ../../share/contest { PrizeNote }
import ../../src/board { Board, Entry }
import ./boards
import ./findings { Findings }

pub view History(board: Board) {
  <div class="columns" class.crowded={board.seats.size > 5}>
    <section class="wide">
      <h2>"Round by round"</h2>
      <ScoreSheet board={board}/>
    </section>
    <section class="log">
      <h2>"Inspections"</h2>
      if board.findings.is_empty() { <p class="muted">"Nobody has checked a tray."</p> }
      <Findings board={board} findings={board.findings}/>
    </section>
  </div>
}

data SheetRow { round: Int }

SheetRow is fields.Fields

// Each player has a column, which is named by their id.
view ScoreSheet(board: Board) {
  live rounds_heard = if board.stage is :shouting { board.round - 1 } else { board.round }
  live rows = List.filled_by(@rounds_heard, i => SheetRow { round: i + 1 })
  live columns = [data_table.column("round", "Round", sortable: false)]
    + board.seats.map(seat => data_table.column(seat.id, seat.name, numeric: true, has_data: false))
  live table = data_table.table(@rows, row => "{row.round}", @columns)

  <data_table.Table table={@table} label="Shouts in each round" cards={false} class="pin-first">
    view cell(row, field) {
      if field == "round" {
        "{row.round}"
      } else if boards.seat_of(board, field).entries.get(row.round - 1) is some(entry) {
        <SheetCell entry={entry}/>
      }
    }
  </data_table.Table>
}

view SheetCell(entry: Entry) {
  <span class="entry">
    <strong
      class.won={entry.won_prize}
      class.forfeited={entry.forfeited_prize}
      class.passed={entry.was_passed_prize}
    >
      if entry.won_prize {
        <Icon name={icons.trophy}/><span class="sr-only">"Prize for "</span>
      }
      if entry.was_passed_prize { <Icon name={icons.diamond}/> }
      if entry.shout is some(shout) { "{shout}" }
    </strong>
    if entry.count is some(count) {
      <small class.bluff={boards.bluff_of(entry) > 0}>" had {count}"</small>
    }
    if entry.note is some(note) { <small class="note">" {words_for(note)}"</small> }
    if entry.forfeited_prize { <small class="fate">" forfeited"</small> }
    if entry.was_passed_prize { <small class="fate">" gained"</small> }
  </span>
}

fn words_for(note: PrizeNote) -> Text {
  match note {
    :taken_away => "taken away"
    :made_up => "made up"
    :short(oysters) => "{oysters} short"
  }
}
