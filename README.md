# Shout Your Oysters

A bluffing contest for 2 to 8 friends. Each round you privately draw some oysters and shout a running total, and the highest shout takes the prize. Run ahead if you dare, and catch up before a rival spends one of their two inspections on your tray. The closing chart lays everyone's shouts over their true count. NOTES.md has the rules in full.

    stet run --watch    # serves it at http://127.0.0.1:8081, and needs Node 22.15 or later
    stet test           # runs the tests
    stet prove          # proves the claims

It needs no settings. Create an account, with the code that the server prints in place of an email. Then host a contest and send your friends its link. To try it alone, join from a private window.

## What's proved
These are proved for every mutation, and are also checked as the server runs:
- A shouted total never goes down.
- When a round's shouting ends, those with the highest shout gain one prize each, and nobody else gains any.
- A player loses a prize only to an inspection, one at a time, and only if their latest shout is above their current count.
- Nobody inspects more than twice, or inspects their own tray.
- Nobody changes another player's count or shouted total, or spends their inspections.
- Only the host changes the settings, removes someone else, starts a contest or deletes it, and only in the lobby. After that its players are fixed, and no draw, shout or inspection is rewritten.

These are proved of the function that decides. That the mutations and queries pass it the right player is only tested.
- Any total up to 999 that doesn't go down is accepted from a player who has drawn and not yet shouted.
- An inspection moves a prize to the inspector exactly when the rival has one and is ahead of their tray. One that's refused costs nothing.
- Before the end, a rival's count is given out only for a round in which you inspected them. A rival's shout isn't given out until that round's shouting is over.
- A contest that has started is opened only for its players.

## What's only tested
- That no reply gives away a count or a sealed shout in some other way. Scenes are played twice with different secrets, and the replies are compared.
- One draw a round, the number of rounds, the limit of eight seats, calling time, rematches and the standings.
- Simultaneous moves, late and lost requests, crashes and restarts.
- Everything on the page, including the chart's figures and shapes.

## Finding your way
- src/game.stet and src/game/ are the game, as a plain value. sight.stet there says who may know what, and fairness.stet has the rules that src/state.stet holds on every save.
- src/access.stet is the only way into a saved contest. hosting, lobby, moves, board and home.stet are what the page calls.
- site/src/ is the page, which starts in app.stet. It uses Stet's look, data table, dialogs, toasts, tooltips, avatars and icons. The chart is drawn by hand, since Stet has no part for one.
- Anyone can create an account. Staff can invite members and disable them. Admins give roles, and can demote or disable each other.
- After a change to a saved type, run `stet accept`.

## Putting it online
Stet's pages are experimental, and `stet doc KNOWN.pages` lists their known bugs.

For a hosting service, run `stet release --verify --target x86_64-linux-gnu` and then `stet deploy docker`, which adds a Dockerfile and out/backup. Ship everything in out/, and give it these settings. `stet doc DEPLOY BACKUPS` has the rest.
- HOST=0.0.0.0 serves other machines, and PORT is 8080 by default. HOSTS lists the names that people call it by, separated by commas, such as notes.example.com or a router's nas.lan or nas.fritz.box. The server refuses any other, apart from an address or a local name such as localhost.
- STET_BEHIND_PROXY=https says that a proxy in front of it handles TLS. With no proxy, as on a local network, set it to `none`. Passwords and cookies then travel unencrypted.
- DATA is the folder that it saves in, which has to be on a disk that lasts. After the first start, set DATA_THERE=1, so that it won't start empty if that disk is missing. Back it up with `out/backup --from FOLDER --to NEW_FOLDER`, and never with cp.
- ADMIN_EMAIL and ADMIN_PASSWORD add an admin. Use an address that's yours, since its mail can reset the password. If no admin can sign in, a new address adds another.
- SMTP is the mail relay's HOST:PORT, and SMTP_LOGIN is user:password@HOST if it needs a login. MAIL_FROM is the sender's address, and SITE_URL is where a mail's links lead.
