// The rules, in the few steps that a newcomer needs.
import icons { Icon }

// Outside a contest, `has_reckoning` is none.
pub view HowToPlay(has_reckoning: Bool? = none) {
  <section aria-label="How to play">
    <h2>"How to play"</h2>
    <ol>
      <li>
        <h3><Icon name={icons.shell}/>"Shuck"</h3>
        <p>"Each round you open 1 to 12 oysters. Only you can see your tray."</p>
      </li>
      <li>
        <h3><Icon name={icons.megaphone}/>"Shout"</h3>
        <p>
          "Shout any running total, as long as it never goes down. The highest takes the round's prize."
        </p>
      </li>
      <li>
        <h3><Icon name={icons.search}/>"Inspect"</h3>
        <p>
          "Twice a contest, check a rival's tray. If their latest shout is above their count, you take one of their prizes."
        </p>
      </li>
      <li>
        <h3><Icon name={icons.trophy}/>"Catch up"</h3>
        <p>
          "Once your tray covers your shout, old bluffs can't hurt you. Whoever ends with the most prizes wins."
        </p>
      </li>
      if has_reckoning != false {
        <li>
          <h3><Icon name={icons.scale}/>"Reckon up"</h3>
          <p>
            if has_reckoning is none {
              "Unless the host turns it off, a contest ends with a closing reckoning. "
            } else {
              "This contest ends with a closing reckoning. "
            }
            "You forfeit each prize that you still hold for a shout above your final count, and it can pass to that round's highest shout that a final count does cover. Prizes from catches are safe."
          </p>
        </li>
      }
    </ol>
  </section>
}
