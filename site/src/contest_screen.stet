// A contest keeps one address, from its lobby to its closing chart.
import ./layout { Shell }
import ./lobby_view { LobbyView }
import ../../src/board

view ContestScreen(code: Text) at "/contests/{code}" in Shell {
  live board = await Server.board.show(code)

  <title>"{@board.settings.title} · Shout Your Oysters"</title>
  <main class="flow">
    if @board.stage is :lobby { <LobbyView board={@board}/> }
  </main>
}
