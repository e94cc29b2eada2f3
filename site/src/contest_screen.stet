// A contest keeps one address, from its lobby to its closing chart.
import tab
import ./boards
import ./closing_view { ClosingView }
import ./layout { Shell }
import ./lobby_view { LobbyView }
import ./round_view { RoundView }
import ../../src/board

view ContestScreen(code: Text) at "/contests/{code}" in Shell {
  live board = await Server.board.show(code)
  live nudge = if boards.own_seat(@board)?.has_finished == false { "Your move · " } else { "" }

  // The layout stops following changes in a hidden tab, which is just where the nudge is needed.
  task follow_while_hidden {
    run while not tab.visible and @board.stage is not :over

    loop {
      await sleep(10s)
      Server.refresh()
    }
  }

  <title>"{@nudge}{boards.title(@board)} · Shout Your Oysters"</title>
  <main class="flow">
    if @board.stage is :lobby {
      <LobbyView board={@board}/>
    } else if @board.stage is :over {
      <ClosingView board={@board}/>
    } else if boards.own_seat(@board) is some(you) {
      <RoundView board={@board} you={you}/>
    }
  </main>
}
