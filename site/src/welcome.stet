// What a visitor sees at any address: the pitch, the sign-in form and the rules.
import router
import ./how_to_play { HowToPlay }
import ./oyster { Oyster }
import ./sign_in { SignInForm }

pub view Welcome() {
  <main class="flow">
    <div class="front">
      <div class="pitch deep dark">
        <div aria-hidden="true">
          <p class="boast">"SEVEN!"</p>
          <div class="oysters">
            for i in 0..7 {
              <Oyster class.bluffed={i >= 5} style.rotate="{(i - 3) * 9}deg"/>
            }
          </div>
        </div>
        <h1>"Shout Your Oysters"</h1>
        <p>
          "A bluffing contest for 2 to 8 friends. Shout ahead of your knife, and catch up before anyone checks the tray."
        </p>
      </div>
      <div class="entrance stack">
        if router.segments().first() == "contests" {
          <p class="alert primary sign-in">
            "Sign in or create an account, and you'll go straight to the table."
          </p>
        }
        <SignInForm/>
      </div>
    </div>
    <HowToPlay/>
  </main>
}
