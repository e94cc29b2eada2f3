// The lobby, for its host, for a player, and for someone who has only just followed the link.
import avatar { Avatar }
import browser
import editing { Draft }
import icons { Icon }
import router
import widgets/dialog
import widgets/toasts
import ../../share/contest { Title, inspections_each, max_players, min_players }
import ../../share/typed_text
import ../../src/board { Board, Seat }
import ./boards
import ./how_to_play { HowToPlay }
import ./settings_fields { SettingsFields }
import ../../src/lobby

pub view LobbyView(board: Board) {
  live you = boards.own_seat(board)
  live is_host = @you?.is_host == true

  <hgroup>
    <h1>{boards.title(board)}</h1>
    <p>
      "{board.settings.rounds.with_noun("round", "rounds")} · The table waits up to {board.settings.pace.label} for a slow player"
      if board.settings.has_reckoning { " · Ends with a closing reckoning" }
    </p>
  </hgroup>
  <div class="columns">
    <div class="wide card stack">
      <h2>"At the table" <small class="muted">" {board.seats.size} of {max_players}"</small></h2>
      <ul class="list">
        for seat in board.seats {
          <SeatRow code={board.code} seat={seat} may_remove={@is_host}/>
        }
      </ul>
      match @you {
        none => <GuestButtons board={board}/>
        some(seat) if seat.is_host => <HostButtons board={board}/>
        some(seat) => <PlayerButtons code={board.code} you={seat}/>
      }
      if not board.removed.is_empty() { <RemovedPlayers board={board}/> }
    </div>
    <Invitation code={board.code}/>
  </div>
  <HowToPlay has_reckoning={board.settings.has_reckoning}/>
}

view SeatRow(code: Str, seat: Seat, may_remove: Bool) {
  <li>
    <Avatar name={boards.unnumbered_name(seat)}/>
    <p>{seat.name}</p>
    if seat.is_host {
      <span class="badge">"Host"</span>
    } else if may_remove {
      <button
        class="ghost small"
        aria-label="Remove {seat.name}"
        on.click={await Server.lobby.unseat(code, seat.id)}
      >
        "Remove"
      </button>
    }
  </li>
}

view RemovedPlayers(board: Board) {
  <h2>"Removed" <small class="muted">" Only you can see this"</small></h2>
  <ul class="list removed">
    for player in board.removed {
      <li>
        <p>{player.name}</p>
        <button
          class="ghost small"
          aria-label="Let back in: {player.name}"
          on.click={await Server.lobby.let_back_in(board.code, player.id)}
        >
          "Let back in"
        </button>
      </li>
    }
  </ul>
}

view GuestButtons(board: Board) {
  if board.you_are_removed {
    <p class="alert" role="status">"The host has removed you from this contest."</p>
  } else if board.seats.size < max_players {
    <button class="loud" on.click={await Server.lobby.join(board.code)}>"Take a seat"</button>
  } else {
    <p class="alert">"Every seat at this table is taken."</p>
  }
}

view PlayerButtons(code: Str, you: Seat) {
  <div class="row">
    <p role="status">"You're in. Waiting for the host to start."</p>
    <button class="ghost end" on.click={await Server.lobby.unseat(code, you.id)}>
      "Give up my seat"
    </button>
  </div>
}

view HostButtons(board: Board) {
  live has_rival = board.seats.size >= min_players
  live rival_inspections = (board.seats.size - 1) * inspections_each
  var is_editing = false

  fn call_off() {
    if await dialog.confirm(
      "Call off this contest?",
      accept: "Call it off",
      decline: "Keep it",
      is_destructive: true,
    ) {
      await Server.lobby.call_off(board.code)
      router.push("/")
    }
  }

  if not @has_rival {
    <p class="empty">"You need a rival. Send a friend the link or the code."</p>
  } else if not board.settings.has_reckoning and board.settings.rounds > @rival_inspections + 1 {
    <p class="alert">
      "A player's rivals hold only {@rival_inspections} inspections between them, so over {board.settings.rounds} rounds a wild shout could pay. For a tighter game, turn on the closing reckoning, or play {@rival_inspections + 1}."
    </p>
  }
  <div class="row">
    <button
      class="loud"
      disabled={not @has_rival}
      on.click={await Server.lobby.start(board.code, board.seats.map(seat => copy seat.id))}
    >
      "Start the contest"
    </button>
    <button class="ghost end" on.click={@is_editing = true}>"Change settings"</button>
    <button class="ghost" on.click={await call_off()}>"Call off"</button>
  </div>
  if @is_editing {
    <SettingsDialog board={board} on.close={@is_editing = false}/>
  }
}

view Invitation(code: Str) {
  fn copy_link() {
    if await Clipboard.write("{window.origin}/contests/{code}") {
      toasts.show("The link is copied.", kind: :success)
    } else {
      toasts.show("The link couldn't be copied. Send this page's address instead.", kind: :warning)
    }
  }

  <div class="invitation deep dark">
    <p>"Friends join with this code"</p>
    <strong class="code">{code}</strong>
    <button on.click={await copy_link()}><Icon name={icons.link}/>"Copy the link"</button>
  </div>
}

// This is a dialog so that the host can't start with a change that's typed but not saved.
view SettingsDialog(board: Board, on.close) {
  // An override in the saved title would reverse the field's text, so the form starts with the
  // title cleaned. One that's all invisible is left, since a blank one would hold up every other
  // change.
  var draft = Draft.of(board.settings).preset((edit settings) => {
    cleaned = typed_text.cleaned(board.settings.title)
    if Title.of(cleaned) is some(title) { settings.title.set(title) }
  })

  <dialog.Dialog aria-label="Contest settings" on.close={on.close()}>
    <form
      edits={edit @draft}
      key={board.code}
      on.submit={
        await Server.lobby.change_settings(board.code, form)
        on.close()
      }
    >
      <h2>"Contest settings"</h2>
      <SettingsFields settings={edit @draft}/>
      <footer>
        <button type="button" on.click={on.close()}>"Cancel"</button>
        <button class="primary">"Save"</button>
      </footer>
    </form>
  </dialog.Dialog>
}
