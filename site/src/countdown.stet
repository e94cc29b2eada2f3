// The table's patience, which starts to run out once someone has finished their turn.
import icons { Icon }
import ../../src/board { Board }
import ../../src/moves

pub view Countdown(board: Board, time_left: Duration, has_finished: Bool) {
  var left = time_left

  task tick {
    restart on time_left

    // A hidden tab's timers run slow, so this reads the clock and doesn't count its ticks.
    deadline = Clock.now() + time_left
    @left = time_left
    while @left > 0s {
      await sleep(min(@left, 1s))
      @left = deadline - Clock.now()
    }
  }

  // A screen reader would otherwise read out every second.
  <div class="countdown" aria-live="off">
    if @left > 0s {
      <small class="muted">"Time can be called in {in_words(@left)}."</small>
    } else if has_finished {
      <button on.click={await Server.moves.call_time(board.code, board.round, board.stage)}>
        <Icon name={icons.bell_ring}/>"Call time and move on"
      </button>
    } else {
      <small class="danger">"The others can now move on without you."</small>
    }
  </div>
}

fn in_words(left: Duration) -> Text {
  seconds = left.ms().ceil_div(1000)
  if left <= 1m { return seconds.with_noun("second", "seconds") }
  if left <= 1h { return "{seconds.ceil_div(60)} minutes" }
  "{seconds.ceil_div(3600)} hours"
}

expect [1ms, 1m, 61s, 24h].map(in_words) == ["1 second", "60 seconds", "2 minutes", "24 hours"]
