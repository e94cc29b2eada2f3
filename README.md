# Shout Your Oysters

A bluffing contest for 2 to 8 friends. Each round you privately draw some oysters and shout a running total, and the highest shout takes the prize. Run ahead if you dare, and catch up before a rival spends one of their two inspections on your tray. Unless the host turns it off, a closing reckoning then takes back the prizes for shouts that were never made up, and the sheet notes how each prize stands. The closing chart lays everyone's shouts over their true count. NOTES.md has the rules in full.

    stet run --watch    # serves it at http://127.0.0.1:8081, and needs Node 22.15 or later
    stet test           # runs the tests
    stet prove          # proves the claims

It needs no settings. Create an account, with the code that the server prints in place of an email. Then host a contest and send your friends its link. To try it alone, join from a private window.

The host can remove a player from the lobby, and let them back in. A removal goes by the account, so it doesn't stop someone who makes a new one.

Players who share a name are numbered, as "Sam" and "Sam (2)", and so is one called "You". Capitals, spacing and invisible characters don't make a name different, and a name with nothing to see in it is shown as "Player". Letters that merely look alike do differ, so "Sam" with a Cyrillic "а" gets no number. Nor does Turkish "İpek" after "ipek", since a name doesn't say what language it's in.

No name or title can reverse the text around it, and no invisible character reverses the name or title that it's in. Hebrew and Arabic read from right to left. In a name that mixes them with left-to-right letters, a figure beside them can be drawn on either side, so "Sam שרה 2" looks like "Sam 2 שרה".

## What's proved
The proofs are about the server: what it saves, and the *board*, which is the view of a contest that it sends you. How the page shows that is only tested. They cover calls that return, and they trust Stet's store and its word on who is calling.

### Fair play
These are proved of every change that the server can save, and are also checked on each save:
- A contest begins as a lobby with nobody in it but its host, and nobody removed. Players seat themselves, and bring no prizes, draws or shouts.
- A shouted total never goes down.
- A player draws once and then shouts once in each round. A new release checks this of the saved contests too, and won't start if one fails.
- A contest goes through each round's shouting and inspecting in order, and ends after just the rounds that its host set. It's never reopened.
- Shouts are unsealed, and a round or the contest ends, only when everyone has finished, or when one who has finished calls time after the wait. The start of that wait can't be backdated.
- Once a player has finished their turn, either the contest moves on or the wait is running. So an absent player can't hold up the table for good.
- When a round's shouting ends, those with the highest shout gain one prize each, and nobody else gains any. At any other time but the reckoning, a prize only moves from a caught bluffer to their inspector.
- A player loses a prize only if their latest shout is above their current count. Apart from the reckoning, that's only to an inspection, and one at a time.
- Nobody inspects more than twice, or inspects their own tray. A tray is inspected at most once a round, after the shouts are heard, and the verdict is true.
- Nobody changes another player's count or shouted total, spends their inspections or says that they're ready. A missed draw or shout is filled in only when time is called.
- Only the host changes the settings, removes someone else, starts a contest or deletes it, and only in the lobby. After that its players are fixed, and no draw, shout or inspection is rewritten.
- An account that the host removes gets no seat in that contest until the host lets it back in. Nobody else can keep someone out or let them back in. Giving up your own seat isn't a removal, and only someone who has a seat can be removed.
- One account can host at most 200 times in a day.

### The closing reckoning
These too are proved of every change, and checked on each save:
- A player holds a round's prize from when they win it. A catch takes the latest that they still hold, or else one that they got by a catch.
- The reckoning is held as a contest ends, if it has the setting on, and at no other time.
- A player forfeits just the rounds' prizes that they still hold for a shout above their final count.
- If a round's prize is forfeited, and none of its winners made up their shout, each player with its highest made-up shout gains one prize. The reckoning moves no other prize.

It's proved to follow from those rules that a prize from a catch is never forfeited, and that no round costs a player its prize twice.

The board marks just the rounds that were forfeited and passed. It also gives you the number of prizes that you'd forfeit at your current count, or 0 with the reckoning off. The chance of making up a shout is only tested.

### The notes on the sheet
These are proved of the board that you're sent:
- With the reckoning off, there are no notes.
- With it on, "taken away" marks just the prizes that were won and are neither held nor forfeited. A prize gets that note only when its winner is caught.
- "made up" and "3 short" are only on prizes that are still held, and are true of the holder's current count.
- A held prize has one of those two if it's yours, if you've inspected its holder in this round, or if the contest is over. A rival's prize also says "made up" when an earlier inspection or a shout of 0 shows that it is, but that the note appears then is only tested.
- Your prizes that are noted as short are just those that "Prizes not yet made up" counts.

The notes aren't saved, and only the query for the board works them out, so they can't change a prize. The proofs below cover them too, so a note tells you nothing of a rival's count that you didn't know.

### Secrets
Until a contest is over, its secrets from you are your rivals' sealed shouts, and their counts in the rounds in which you didn't inspect them. Who else has been removed is a secret too, from all but the host of a lobby.
- **No secret makes any difference to the board that you're sent, or to the reply or refusal** when you host, ask for a rematch, join, leave, remove someone, let them back in, change the settings, start, call off, draw, shout, inspect, say that you're ready or call time. The same goes for what the home page lists about each contest, but finding which contests are yours is only tested.
- **An inspector is given the count that the verdict went by.** The board shows it under that round, and it never changes.
- **A move doesn't copy a secret to where you can see it,** apart from an inspection's verdict and its inspector's count. That's proved of a draw, a sealed shout, an inspection, and saying that you're ready before the end. It's only tested of the round's last shout, of calling time, and of the code that saves a move.

These proofs cover only the calls that are named here, so a new one isn't covered until it's added to src/proofs/privacy.stet. They say nothing of how long a reply takes, or of whether a rival has moved yet.

### Names
- No two players have the same name on the board that you're sent, or in a contest on your home list. Everyone is sent the same names.
- Nobody is named "You". Any other name gets no number, unless an earlier seat already has it.

These are only tested: that each seat starts from its own account's name, what's left out of that, when it becomes "Player", which names count as the same, which number is added, and the names in the removed list and the offer of a rematch.

### What you can always do
These are proved of the code that decides each move. That your request reaches it unchanged, and that the result is saved, are only tested.
- Anyone who hasn't been removed can take a seat in a lobby of fewer than eight, and nobody else can. The host can let a removed player back in, which affects just that player and doesn't seat them.
- The host can start a lobby of two or more, and it starts with just the players that they name.
- A player who hasn't drawn in this round's shouting can, and the oysters are added to their count. Each number from 1 to 12 is as likely as the others.
- Any total up to 999 that doesn't go down is accepted from a player who has drawn and not yet shouted.
- An inspection that the rules allow is accepted. It moves a prize to the inspector exactly when the rival has one and is ahead of their tray. One that's refused costs nothing.
- Any player can say that they're ready once the shouts are heard. One who has finished can call time after the wait, and the contest then moves on.
- You're given your own counts and shouts, the shouts that have been heard, and at the end everyone's counts.
- A contest that has started is opened only for its players. That it does open for each of them is only tested.

Saying that you're ready, and repeating your last shout, are proved to be accepted, but that they finish your turn is only tested. It's also only tested that you can host, leave a lobby, remove a player, change the settings or call a contest off.

## What's only checked as it runs
- Only staff can set someone else's name.
- No change by staff leaves an invitation open whose sender is disabled, or has a lower role than they sent it with. That the right sender is recorded is only tested.
- A round is marked as won by just those who took its prize. That's also proved of the code that decides each move in a round, and of the board. The proofs of who gains at the reckoning, and of "taken away", rely on this mark.

## What's only tested
- That no secret gets out by the ways that the proofs leave out, including the exports for accounts. Scenes are played twice with different secrets, and each route's replies are compared.
- Who wins a contest, and the other places. The prizes that those go by are proved.
- The length of each wait, and that the limits on hosting and on a shout are set at 200 and 999.
- Rematches, the board's list of inspections, and that the host and a removed player are told of a removal.
- That a new host form has the reckoning on, that a rematch copies it, and that a contest saved before it existed has it off. Whole contests are also compared with a plain model of the prizes, and of the notes on each player's sheet.
- That disabling or demoting someone withdraws just their open invitations. Drawn histories are compared with a plain model.
- That no name or title reverses anything. The tests read each screen's text for controls of direction and for isolates, and trust the browser to draw those.
- Simultaneous moves, late and lost requests, crashes and restarts.
- Everything on the page, including the chart's figures and shapes. The tests of how long names and notes are laid out need Chromium.

## Finding your way
- src/game.stet and src/game/ are the game, as a plain value. sight.stet there says who may know what, and fairness.stet and turns.stet have the rules that src/state/rules.stet holds on every save. src/proofs/harms.stet proves what those rules spare a player at the reckoning, and notes.stet that the sheet's notes are true.
- src/proofs/secrets.stet defines what's secret. src/proofs/privacy.stet proves that replies keep it, and src/proofs/discretion.stet that moves do.
- src/access.stet is the only way into a saved contest. hosting, lobby, moves, board and home.stet are what the page calls, and names.stet numbers namesakes for them. share/typed_text.stet makes a name or a title safe to draw.
- site/src/ is the page, which starts in app.stet. It uses Stet's look, data table, dialogs, toasts, tooltips, avatars and icons. The chart is drawn by hand, since Stet has no part for one.
- Anyone can create an account. Staff can invite members and disable them. Admins give roles, and can demote or disable each other.
- Disabling someone, or lowering their role, withdraws each invitation of theirs that hasn't been accepted, and undoing that brings none back. An invitation belongs to whoever sent it last. There are two limits: accounts that have already accepted stay, and so do invitations that were sent before the server began to record their senders. So look through "People" afterward.
- After a change to a saved type, run `stet accept`. src/upgrade.tests starts the server on journals that earlier builds wrote.

## Putting it online
Stet's pages are experimental, and `stet doc KNOWN.pages` lists their known bugs.

For a hosting service, run `stet release --verify --target x86_64-linux-gnu` and then `stet deploy docker`, which adds a Dockerfile and out/backup. Ship everything in out/, and give it these settings. `stet doc DEPLOY BACKUPS` has the rest.
- HOST=0.0.0.0 serves other machines, and PORT is 8080 by default. HOSTS lists the names that people call it by, separated by commas, such as notes.example.com or a router's nas.lan or nas.fritz.box. The server refuses any other, apart from an address or a local name such as localhost.
- STET_BEHIND_PROXY=https says that a proxy in front of it handles TLS. With no proxy, as on a local network, set it to `none`. Passwords and cookies then travel unencrypted.
- DATA is the folder that it saves in, which has to be on a disk that lasts. After the first start, set DATA_THERE=1, so that it won't start empty if that disk is missing. Back it up with `out/backup --from FOLDER --to NEW_FOLDER`, and never with cp.
- ADMIN_EMAIL and ADMIN_PASSWORD add an admin. Use an address that's yours, since its mail can reset the password. If no admin can sign in, a new address adds another.
- SMTP is the mail relay's HOST:PORT, and SMTP_LOGIN is user:password@HOST if it needs a login. MAIL_FROM is the sender's address, and SITE_URL is where a mail's links lead.
