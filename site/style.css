@import "stet/look";

/* An oyster bar: deep water, a paper menu, and hot sauce for whatever is loud. */
@palette { color: #0e5a6b }

:root {
  --radius: 0.75rem;
  --font-size: 16px;
  --font-heading: Rockwell, "Iowan Old Style", Georgia, serif;
  --background: light-dark(#f8f3e8, #0a1417);
  --deep: #0b3340;
  --foam: #f6efe0;
  --sauce: light-dark(#bf3a1d, #ff8d6e);
  --sea: light-dark(#0e7285, #62c6d6);
  --steel: light-dark(#c3ccd0, #46565c);
  --frost: light-dark(#f4fbfd, #26434c);
  --ice: light-dark(#d5e9ef, #172c33);
  --gold: #f2bb45;
}

h1, h2, h3 { overflow-wrap: anywhere }

.shell > header { background: var(--deep); color: var(--foam); border: 0 }
.shell > header :is(a, button) { color: inherit }
.shell > header button:hover { background: #ffffff22 }
.brand { font-family: var(--font-heading) }
.brand svg { color: var(--gold) }
.own-account { text-decoration: none }

.columns { align-items: start }

/* A panel of deep water, for whatever the whole table looks at. It goes with the look's `dark`. */
.deep {
  border-radius: 1.25rem;
  background: radial-gradient(120% 140% at 50% 0, #14596b, var(--deep) 70%);
  color: var(--foam);
}

.deep button { border: 0; background: var(--foam); color: var(--deep); font-weight: 600 }
.deep button:hover { background: var(--gold) }

/* The one button that moves the game on. */
button.loud {
  min-height: 3rem;
  padding-inline: 1.5rem;
  border: 0;
  background: #bf3a1d;
  color: #fff;
  font-size: 1.1rem;
  font-weight: 700;
}

button.loud:hover:enabled { background: #a32f15 }

@keyframes pop {
  from { opacity: 0; transform: scale(0.3) }
}

.sign-in { width: 100%; max-width: 24rem; margin-inline: auto }
.signed-out { visibility: hidden }
.sign-in-again { width: 26rem; border: 0; background: none; box-shadow: none }
.sign-in-again[open] { display: grid; gap: 1rem }
.sign-in-again > .row { order: -1 }
.sign-in-again::backdrop { background: var(--background) }
fieldset[name=code] { display: contents }
