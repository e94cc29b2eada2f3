# Shout Your Oysters

This is a web app in which 2 to 8 friends play a bluffing contest. Each round, you privately draw some oysters and then shout a running total, which needn't be true. The highest shout takes the round's prize, so it's tempting to run ahead and catch up later.

Each player has two inspections, and one that catches you ahead of your tray takes a prize from you. Unless the host turns it off, a closing reckoning also takes back the prizes for shouts that you never made up. Whoever ends with the most prizes wins. NOTES.md has the finer rules.

## Your first contest
Start the server from this folder. It needs Stet and Node 22.15 or later, and no settings.

    stet run --watch

You can now play both sides of a one-round contest, which ends the same way whatever you draw.

1. Open http://127.0.0.1:8081 and press "Create an account". Enter ann@example.com, the name Ann and the password oyster-knife, and press "Join".
2. The server prints a code in your terminal in place of sending an email. Enter it, and press "Join" again.
3. Under "Host a contest", set "Rounds" to 1 and press "Open the lobby". Then press "Copy the link".
4. Open that link in a private window. Create an account for Bo in the same way, as bo@example.com, and press "Take a seat".
5. As Ann, press "Start the contest", and then "Shuck" to draw from 1 to 12 oysters. Change the total to 20 and press "Shout it!". No tray can hold 20, so the page asks first. Press "Shout it anyway".
6. As Bo, press "Shuck" and then "Shout it!", which shouts his true count. Both shouts are now heard, and he reads "Ann takes this round's prize".
7. As Bo, press "Inspect" under Ann. He catches her bluffing, and takes the prize.
8. Press "Ready for the reveal" in both windows. The closing screen says "Bo wins!", and its chart lays Ann's shout of 20 over her true count.

## Names, removals and accounts
**Players who share a name are numbered,** as "Sam" and "Sam (2)", and so is one called "You". Capitals, spacing and invisible characters don't make a name different, and a name with nothing to see in it is shown as "Player". Turkish "İpek" gets no number after "ipek", since a name doesn't say what language it's in.

Two seats can still read alike in two ways:
- Characters that merely look alike count as different, so "Sam" with a Cyrillic "а" gets no number. The blank braille cell, U+2800, is one of those.
- In a name that mixes Hebrew or Arabic with left-to-right letters, a figure can be drawn on either side, so "Sam שרה 2" looks like "Sam 2 שרה".

**The host can remove a player** from the lobby, and let them back in. A removal goes by the account, so it doesn't stop someone who makes a new one.

**Anyone can create an account.** In "People", staff can invite members and disable them. Admins give roles, and can demote or disable each other.

**Disabling or demoting someone withdraws their open invitations,** and undoing that brings none back. An invitation belongs to whoever sent it last. Accounts that have already accepted stay, and so do invitations that were sent before the server began to record their senders. So look through "People" afterward.

## What's proved
`stet prove` checks the proofs. They're about the server, and not the page. They cover calls that return, and they trust Stet's store and its word on who is calling.

**Fair play** is proved of every change that the server can save.
- A contest begins with no prizes, draws or shouts. Only its host can change its settings, start it or delete it, and only in the lobby. After that its players are fixed, and nothing that has been played is rewritten.
- A player whom the host removes gets no seat until the host lets them back in, and only the host can remove anyone.
- You draw once and then shout once in each round, and your shouted total never goes down. Nobody else changes your count or your total, or spends your inspections.
- A contest lasts for the rounds that its host set. It moves on only when everyone has finished, or when time is called after the wait.
- The highest shouts each take a round's prize. Otherwise a prize moves only by a catch or at the reckoning, and you lose one only if your latest shout is above your count.
- You inspect at most twice and never your own tray, and each verdict is true.
- The reckoning is held only as a contest that has it on ends. You forfeit just the rounds' prizes that you still hold for a shout above your final count, so never one from a catch.
- One account can host only so many contests in a day.

**Secrets** are your rivals' sealed shouts and the counts that you haven't inspected, until the contest is over. Who else was removed is secret too, from all but the host of a lobby.
- No secret makes any difference to the view of a contest that you're sent, to its entry on your home list, or to the reply when you host, ask for a rematch, act in a lobby or make a move.
- A draw, a sealed shout, an inspection or being ready before the end copies no secret to where you can see it, apart from an inspection's verdict and the count that its inspector finds.
- These proofs cover only the calls that are in src/proofs/privacy.stet. They say nothing of how long a reply takes, or of whether a rival has moved yet.

**What you're sent** has your own counts and shouts, the shouts that have been heard, and at the end everyone's counts. No two of its players have the same name. Each note on how a prize stands, such as "made up" or "3 short", is true.

**A move that the rules allow is accepted** by the code that decides it. That covers taking a seat, starting, drawing, shouting, inspecting, being ready and calling time.

## What's checked on each save, but not proved
- Only staff can set someone else's name.
- No change by staff leaves an invitation open whose recorded sender is disabled or demoted.
- A round is marked as won by just those who took its prize. The proofs of who gains at the reckoning, and of the note "taken away", rely on that mark.

## What's only tested
`stet test` runs the tests, and those of layout need Chromium. Take anything that isn't listed above as unproved. These matter most:
- Everything on the page is only tested, including the charts, the chance of making up a shout, and that no name or title reverses the text around it.
- Tests alone show that no secret gets out by a round's last shout, by calling time, by the code that saves a move or finds your contests, or by the calls for accounts.
- Tests alone show that your request reaches the code that decides it, and that the result is saved. They try simultaneous moves, lost requests, crashes and old data.
- Who wins, which names count as the same, rematches, accounts and invitations are only tested. So are the length of each wait, and the figures for the limits on hosting and on a shout.

## Finding your way
- src/game.stet and src/game/ are the game, as a plain value. sight.stet there says who may know what.
- src/state.stet is what's saved, and src/state/rules.stet lists the rules for every save. They're spelled out in src/game/fairness.stet and turns.stet.
- The page calls hosting, lobby, moves, board and home.stet in src/, which get a contest through src/access.stet.
- A name goes from its account through src/names.stet to the page. share/typed_text.stet has the forms that it takes.
- src/proofs/ has the files that only prove, and nothing there runs. proofs/found/ is the prover's record of its long searches.
- Each .tests file is named for what it tests, apart from src/scenes.tests and src/main.tests, which have the helpers that scenes share.
- site/src/ is the page, which starts in app.stet. It uses Stet's look, data table, dialogs, toasts, tooltips, avatars and icons. The chart is drawn by hand, since Stet has no part for one.

## Putting it online
Stet's pages are experimental, and `stet doc KNOWN.pages` lists their known bugs.

For a hosting service, run `stet release --verify --target x86_64-linux-gnu` and then `stet deploy docker`, which adds a Dockerfile and out/backup. Ship everything in out/, and give it these settings. `stet doc DEPLOY BACKUPS` has the rest.
- HOST=0.0.0.0 serves other machines, and PORT is 8080 by default. HOSTS lists the names that people call it by, separated by commas, such as notes.example.com or a router's nas.lan or nas.fritz.box. The server refuses any other, apart from an address or a local name such as localhost.
- STET_BEHIND_PROXY=https says that a proxy in front of it handles TLS. With no proxy, as on a local network, set it to `none`. Passwords and cookies then travel unencrypted.
- DATA is the folder that it saves in, which has to be on a disk that lasts. After the first start, set DATA_THERE=1, so that it won't start empty if that disk is missing. Back it up with `out/backup --from FOLDER --to NEW_FOLDER`, and never with cp.
- ADMIN_EMAIL and ADMIN_PASSWORD add an admin. Use an address that's yours, since its mail can reset the password. If no admin can sign in, a new address adds another.
- SMTP is the mail relay's HOST:PORT, and SMTP_LOGIN is user:password@HOST if it needs a login. MAIL_FROM is the sender's address, and SITE_URL is where a mail's links lead.
