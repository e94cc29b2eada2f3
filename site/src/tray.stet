// A player's own tray: the oysters that they've opened, and the outlines of those they still owe.
import icons { Icon }
import ./oyster { Oyster }

// A wild shout would otherwise bury the real oysters.
const max_outlines = 24

// The last `fresh` oysters were opened just now, and pop in one after another.
pub view Tray(count: Int, shout: Int, prizes_not_made_up: Int, fresh: Int = 0) {
  live owed = max(shout - count, 0)
  live outlines = min(@owed, max_outlines)

  <div class="tray card stack">
    <div class="row">
      <h2>"Your tray"</h2>
      <small class="muted end"><Icon name={icons.eye_off}/>"Only you can see this"</small>
    </div>
    <div class="ice" class.crowded={count + @outlines > 40}>
      for i in 0..count {
        delay = i - (count - fresh)
        <Oyster
          class.fresh={delay >= 0}
          style.rotate="{i * 47 % 70 - 35}deg"
          style.animation-delay="{delay * 70}ms"
        />
      }
      for _ in 0..@outlines { <Oyster class="bluffed"/> }
      if @owed > @outlines { <strong class="owed">"+{@owed - @outlines}"</strong> }
      if count + @owed == 0 { <span>"Nothing but ice so far."</span> }
    </div>
    <p class="tally row">
      <span><strong>"{count}"</strong>" opened"</span>
      if @owed > 0 {
        <span class="owed end"><strong>"{@owed}"</strong>" to catch up"</span>
      }
    </p>
    if prizes_not_made_up > 0 {
      <p class="at-stake">"Prizes not yet made up: {prizes_not_made_up}"</p>
    }
  </div>
}
