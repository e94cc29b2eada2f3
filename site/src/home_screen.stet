// The first screen: a player's contests, and the way into a new one.
import router
import ../../share/contest { Pace, max_rounds }
import ../../src/home { Listing }
import ./layout { Field, Shell }

view HomeScreen() at "/" in Shell {
  live contests = await Server.home.my_contests()

  <main class="flow">
    <div class="columns">
      <div class="wide stack">
        <h1>"Your contests"</h1>
        if @contests.is_empty() {
          <p class="empty">
            "Nothing on ice yet. Host a contest, or join one with a friend's code."
          </p>
        }
        for listing in @contests { <ContestCard listing={listing}/> }
      </div>
      <div class="stack"><HostForm/></div>
    </div>
  </main>
}

view ContestCard(listing: Listing) {
  <a class="card contest" href="/contests/{listing.code}" aria-label={listing.settings.title}>
    <div>
      <h3>{listing.settings.title}</h3>
      <small class="muted">{listing.players.join(", ")}</small>
    </div>
  </a>
}

view HostForm() {
  <form
    class="card"
    on.submit={
      code = await Server.home.host(form)
      router.push("/contests/{code}")
    }
  >
    <h2>"Host a contest"</h2>
    <Field label="Contest name" name="title" placeholder="Friday at the Raw Bar" required/>
    <Field label="Rounds" name="rounds" type="number" value="5" min="1" max={max_rounds} required/>
    <label>
      "Wait for a slow player"
      <select name="pace" value="brisk">
        for pace in Pace.all { <option value={pace.name}>"Up to {pace.label}"</option> }
      </select>
    </label>
    <button class="primary">"Open the lobby"</button>
  </form>
}
