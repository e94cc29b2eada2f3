// One player's closing chart: bars for their true count, with the line of their shouts over them.
import ../../src/board { Board, Entry, Seat }
import ./boards

// The plot's edges, in the units of the viewBox.
const left = 48
const right = 360
const top = 22
const bottom = 182

// `ceiling` is the number of oysters at the top of the plot.
data Scale { rounds: Int, ceiling: Int }

// The charts share the scale of the fullest tray. Only a player who shouted beyond that gets a
// taller one, so that a wild shout doesn't flatten everyone else.
fn Scale.new(board: Board, seat: Seat) -> Scale {
  fullest = board.seats.map(other => boards.count_after(other, board.round)).max() else 0
  highest = max(max(fullest, boards.latest_shout(seat) else 0), 1)
  Scale { rounds: board.settings.rounds, ceiling: highest.ceil_div(10) * 10 }
}

fn Scale.x(self, round: Int) -> Int { left + (right - left) * (2 * round - 1) / (2 * @rounds) }
fn Scale.y(self, oysters: Int) -> Int { bottom - (bottom - top) * oysters / @ceiling }
fn Scale.bar_width(self) -> Int { min((right - left) * 2 / (3 * @rounds), 48) }

pub view Chart(board: Board, seat: Seat) {
  live scale = Scale(board, seat)
  live shouts = seat.entries.filter_map(entry => entry.shout)

  <svg
    class="chart"
    viewBox="0 0 360 240"
    role="img"
    aria-label="{seat.name}'s shouts over their true count. The table below has the figures."
  >
    for oysters in [0, @scale.ceiling / 2, @scale.ceiling] {
      <line class="rule" x1={left} x2={right} y1={@scale.y(oysters)} y2={@scale.y(oysters)}/>
      <text class="axis tick" x={left - 6} y={@scale.y(oysters) + 4}>"{oysters}"</text>
    }
    <text class="axis" x={left - 6} y={bottom + 18}>"Opened"</text>
    <text class="axis" x={left - 6} y={bottom + 35}>"Round"</text>
    for entry in seat.entries { <CountBar scale={@scale} entry={entry}/> }
    for i in 1..@shouts.size {
      <line
        class="shout-line"
        x1={@scale.x(i)}
        y1={@scale.y(@shouts[i - 1])}
        x2={@scale.x(i + 1)}
        y2={@scale.y(@shouts[i])}
      />
    }
    for entry in seat.entries { <ShoutDot scale={@scale} entry={entry}/> }
    for finding in board.findings.filter(it => it.shucker_id == seat.id) key finding.round {
      is_clean = finding.verdict is :clean
      <text class="verdict" class.caught={not is_clean} x={@scale.x(finding.round)} y={bottom + 54}>
        if is_clean { "✓" } else { "✗" }
      </text>
    }
  </svg>
}

view CountBar(scale: Scale, entry: Entry) {
  live count = entry.count else 0
  live bluff = boards.bluff_of(entry)
  live middle = scale.x(entry.round)
  live width = scale.bar_width()
  live bar_top = scale.y(@count)

  <g>
    <rect
      class="count"
      x={@middle - @width / 2}
      y={@bar_top}
      width={@width}
      height={bottom - @bar_top}
    />
    if @bluff > 0 {
      bluff_top = scale.y(@count + @bluff)
      <rect
        class="bluff"
        x={@middle - @width / 2}
        y={bluff_top}
        width={@width}
        height={@bar_top - bluff_top}
      />
    }
    <text class="count-label" x={@middle} y={bottom + 18}>"{@count}"</text>
    <text x={@middle} y={bottom + 35}>"{entry.round}"</text>
  </g>
}

view ShoutDot(scale: Scale, entry: Entry) {
  live shout = entry.shout else 0
  live x = scale.x(entry.round)
  live y = scale.y(@shout)

  <g>
    <circle
      class="shout"
      class.won={entry.won_prize}
      cx={@x}
      cy={@y}
      r={if entry.won_prize { 6 } else { 3 }}
    />
    if entry.forfeited_prize { <ForfeitMark x={@x} y={@y}/> }
    if entry.was_passed_prize { <PassedMark x={@x} y={@y}/> }
    <text class="shout-label" x={@x} y={@y - 10}>"{@shout}"</text>
  </g>
}

// A stroke through the winner's dot. It slopes down, since the line of shouts never does.
view ForfeitMark(x: Int, y: Int) {
  <line class="forfeited" x1={x - 7} y1={y - 7} x2={x + 7} y2={y + 7}/>
}

view PassedMark(x: Int, y: Int) {
  <path class="passed" d="M{x} {y - 7} l7 7 -7 7 -7 -7 z"/>
}

pub view Legend(has_reckoning: Bool) {
  <p class="legend">
    <span>
      <svg viewBox="0 0 16 16" aria-hidden="true"><rect class="count" width="16" height="16"/></svg>
      "True count"
    </span>
    <span>
      <svg viewBox="0 0 16 16" aria-hidden="true"><path class="shout-line" d="M1 12 15 4"/></svg>
      "Shout"
    </span>
    <span>
      <svg viewBox="0 0 16 16" aria-hidden="true"><rect class="bluff" width="16" height="16"/></svg>
      "Bluff"
    </span>
    <span>
      <svg viewBox="0 0 16 16" aria-hidden="true">
        <circle class="shout won" cx="8" cy="8" r="6"/>
      </svg>
      "Took the round"
    </span>
    if has_reckoning {
      <span>
        <svg viewBox="0 0 16 16" aria-hidden="true">
          <circle class="shout won" cx="8" cy="8" r="6"/><ForfeitMark x={8} y={8}/>
        </svg>
        "Took it, then forfeited"
      </span>
      <span>
        <svg viewBox="0 0 16 16" aria-hidden="true"><PassedMark x={8} y={8}/></svg>
        "Gained at the reckoning"
      </span>
    }
    <span><b class="verdict">"✓"</b>"Inspected, clean"</span>
    <span><b class="verdict caught">"✗"</b>"Caught"</span>
  </p>
}
