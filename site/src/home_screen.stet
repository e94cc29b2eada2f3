// The first screen: a player's contests, and the way into a new one.
import editing { Draft }
import router
import ../../share/contest { Settings }
import ../../src/home { Listing }
import ./layout { Field, Shell }
import ./settings_fields { SettingsFields }
import ../../src/hosting

view HomeScreen() at "/" in Shell {
  live contests = await Server.home.my_contests()

  <main class="flow">
    <div class="columns">
      <div class="wide stack">
        <h1>"Your contests"</h1>
        if @contests.is_empty() {
          <p class="empty">
            "Nothing on ice yet. Host a contest, or join one with a friend's code."
          </p>
        }
        for listing in @contests { <ContestCard listing={listing}/> }
      </div>
      <div class="stack"><HostForm/><JoinForm/></div>
    </div>
  </main>
}

view ContestCard(listing: Listing) {
  <a class="card contest" href="/contests/{listing.code}" aria-label={listing.settings.title}>
    <div>
      <h3>{listing.settings.title}</h3>
      <small class="muted">{listing.players.join(", ")}</small>
    </div>
  </a>
}

view HostForm() {
  var draft = Draft.of(Settings { title: "Oyster night", rounds: 5, pace: :brisk })

  <form
    class="card"
    edits={edit @draft}
    key={1}
    on.submit={
      code = await Server.hosting.host(form)
      router.push("/contests/{code}")
    }
  >
    <h2>"Host a contest"</h2>
    <SettingsFields settings={edit @draft}/>
    <button class="primary">"Open the lobby"</button>
  </form>
}

view JoinForm() {
  fn find_lobby(code: Text) { router.push("/contests/{code.trim().upper_ascii()}") }

  <form class="card" on.submit={find_lobby(form)}>
    <h2>"Join a friend"</h2>
    <Field
      label="Contest code"
      name="code"
      required
      autocomplete="off"
      autocapitalize="characters"
    />
    <button>"Find the lobby"</button>
  </form>
}
