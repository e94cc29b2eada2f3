// The first screen: a player's contests, and the way into a new one.
import editing { Draft }
import router
import ../../share/contest { Settings }
import ../../share/typed_text
import ../../src/home { Listing }
import ./how_to_play { HowToPlay }
import ./layout { Field, Shell }
import ./oyster { Oyster }
import ./settings_fields { SettingsFields }
import ../../src/hosting

const recent_count = 5

view HomeScreen() at "/" in Shell {
  live contests = await Server.home.my_contests()
  live current = @contests.filter(listing => listing.stage is not :over)
  live finished = @contests.filter(listing => listing.stage is :over)

  <main class="flow">
    <h1>"Your contests"</h1>
    <div class="columns">
      <div class="wide stack">
        if @current.is_empty() {
          <div class="empty">
            <Oyster class="mascot"/>
            <p>"Nothing on ice. Host a contest, or join one with a friend's code."</p>
          </div>
        }
        for listing in @current { <ContestCard listing={listing}/> }
        if not @finished.is_empty() { <Record finished={@finished}/> }
      </div>
      <div class="stack"><HostForm/><JoinForm/></div>
    </div>
    <HowToPlay/>
  </main>
}

view Record(finished: List<Listing>) {
  var shows_all = false

  <h2>"Your record"</h2>
  <dl class="stats">
    <div><dt>"Played"</dt><dd>"{finished.size}"</dd></div>
    <div><dt>"Won"</dt><dd>"{finished.count(listing => listing.your_place == 1)}"</dd></div>
    <div><dt>"Prizes"</dt><dd>"{finished.sum(listing => listing.your_prizes)}"</dd></div>
  </dl>
  for i, listing in finished if @shows_all or i < recent_count { <ContestCard listing={listing}/> }
  if finished.size > recent_count and not @shows_all {
    <button on.click={@shows_all = true}>"Show all {finished.size}"</button>
  }
}

view ContestCard(listing: Listing) {
  <a class="card contest" href="/contests/{listing.code}">
    <div>
      <h3>{typed_text.cleaned_and_isolated(listing.settings.title)}</h3>
      <small class="muted">{listing.players.join(", ")}</small>
    </div>
    if listing.is_your_move { <span class="badge danger">"Your move"</span> }
    match listing.stage {
      :lobby => <span class="badge">"In the lobby"</span>
      :shouting | :inspecting => <span class="badge">
        "Round {listing.round} of {listing.settings.rounds}"
      </span>
      :over if listing.your_place == 1 => <span class="badge won">"You won"</span>
      :over => <span class="badge">"Place {listing.your_place} of {listing.players.size}"</span>
    }
  </a>
}

view HostForm() {
  var draft =
    Draft.of(Settings { title: "Oyster night", rounds: 5, pace: :brisk, has_reckoning: true })

  <form
    class="card"
    edits={edit @draft}
    key={1}
    on.submit={
      code = await Server.hosting.host(form)
      router.push("/contests/{code}")
    }
  >
    <h2>"Host a contest"</h2>
    <SettingsFields settings={edit @draft}/>
    <button class="primary">"Open the lobby"</button>
  </form>
}

type TypedCode = Text
  where it.bytes.any(c => c is 'a'..='z' | 'A'..='Z' | '0'..='9'),
    "Enter the code that your friend gave you."

const max_typed_size = 40  // far longer than any code

// An address can't hold just any text, such as "./B". A code has only letters and digits, so with a
// dash for each other character, what's mistyped still finds no lobby.
fn for_address(typed: TypedCode) -> Text {
  var code = ""
  for c in typed.trim().first_bytes(max_typed_size).upper_ascii().chars {
    code.push_char(if c is 'A'..='Z' | '0'..='9' { c } else { '-' })
  }

  code
}

view JoinForm() {
  fn find_lobby(code: TypedCode) { router.push("/contests/{for_address(code)}") }

  <form class="card" on.submit={find_lobby(form)}>
    <h2>"Join a friend"</h2>
    <Field
      label="Contest code"
      name="code"
      required
      autocomplete="off"
      autocapitalize="characters"
    />
    <button>"Find the lobby"</button>
  </form>
}
