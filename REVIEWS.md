# Reviews

## 2027-01-08, at d187d93
I found three bugs, all on the page. I found none in the prizes, the secrets, the sheet's notes or what's saved.

### What I tried
All of it was on the built server, by HTTP and in Chromium at phone, tablet and desktop sizes.
- 225 random contests of 2 to 8 players and 1 to 12 rounds, with ties, wild shouts, catches, absent players and calling time. Some 14,000 boards agreed with a separate model of NOTES.md. In five contests the server was killed in every round.
- Repeated and simultaneous draws, inspections, readiness and rematches. A visitor, a stranger and an admin at a contest that had started. Joining with an address that had been invited.
- Double clicks, an outage in the middle of a shout, time being called while "Really shout?" was open, abandoned settings, and odd totals, rounds, codes and names.

### Bugs, worst first
1. **On a phone, two players are shown by the same name, just where you choose whom to inspect.**
   - Input: Ann, Christopher Lee, Christopher Wood and Bo start a contest, and both Christophers shout 12. Ann looks at the round screen, 390 px wide.
   - Right: she can tell them apart, by rule 14 in NOTES.md: "No two players in a contest are shown by the same name." An inspection is spent at one tap, and she has only two.
   - Seen: both seats read "Christop…", with no number or avatar, each above an "Inspect" button. Neither a tap nor a long press shows the rest. She has to work it out from the order of the names further down.
2. **One player's name can turn the text on everyone's screen backward, figures included.**
   - Input: an account named "Bo" followed by U+202E (right-to-left override) shouts 21 in a one-round contest, with 7 opened.
   - Right: "Round 1: Bo forfeits a prize (21 shouted, 7 opened in all)." A name shouldn't change the words around it. README.md only warns that such a name gets no number.
   - Seen, on Ann's screen: "Round 1: Bo.(lla ni denepo 7 ,detuohs 12) ezirp a stiefrof". The round's heading was "Boezirp s'dnuor siht sekat".
3. **Some mistyped contest codes make the page panic.** This one is rare, and loses nothing.
   - Input: `./BCDFGHJ`, `../BCDFGHJ` or `BCDFGHJ/.` under "Contest code", and then "Find the lobby".
   - Right: "No lobby has that code.", as for `BCDFGHJ.`, or a request for the code, as for one of only dots.
   - Seen: "Something went wrong.", and an uncaught error: "this address has data that doesn't fit in it".

### For the owner to decide
README.md or NOTES.md already names each of these gaps. I tried them, and they could hurt a player.
- **A player can pass for another.** "Sam", "Sam" with a Cyrillic "а" and "Sam" with a zero-width space all sat as "Sam". "You" with a zero-width space sat as a second "You", and a name of just U+200E was blank. Should invisible characters be ignored or refused?
- **A removed player can come back with a new account.** Ann removed Bo, and his second account sat down as "Bo", while her removed list now said "Bo (2)". Should a host be able to close a lobby to newcomers?
- **Players at one table see different notes.** After Eve caught Dan, his earlier prize said "15 short" to those two, and nothing to Fay. That keeps his count secret, and is the open question in NOTES.md.
- **An outage can cost a turn.** Dan shouted while the server was down, and was told that it wasn't saved. His minute ran on, so Eve could call time just after the restart, which left him with a shout of 0. You've chosen this before, so it needs no answer unless you've changed your mind.

## 2027-01-08, a second review, at 6767345
I found one small bug, in names. I found none in the accounts, the saved data or the way from one contest to the next. The code hasn't changed since the review above, so its three bugs are still open.

### What I tried
I looked where that review didn't, on the built server, by HTTP and in Chromium.
- **Accounts:** inviting, inviting again, withdrawing and disabling at each rank, old and canceled links, a password change, joining with a taken address, adding an admin by the settings, and a mail relay that was down at first.
- **Saved data:** 1,600 contests, nearly all of eight players, came back the same after a kill, after a stop and through a link. Listing them all took 20 ms. The server refused to start on a journal that was cut short, altered, missing or in use.
- **Tabs and sessions:** another player signing in after a session ended, two tabs that shout or change the settings, Back in the middle of a shout, going offline while time is called, playing by keyboard, and "Remove" pressed twice or just as the list moves.
- **Rematches:** one that started without some of the players, one that was over, and one at the day's limit of 200.
- **The screens:** the charts of eight players over twelve rounds, names in Arabic, Hebrew, emoji and HTML, and eight phone-sized tabs at one table over plain HTTP.
- **Not tried:** the Dockerfile and out/backup, since this copy of Stet lacks the tool that writes them. `stet release` passed, but `--verify` lacks its tool too.

### Bugs
1. **Turkish names that differ only in capitals get no number.** This one is minor, and changes no prize.
   - Input: accounts named "Işık", "IŞIK", "ipek" and "İpek" sit down in that order.
   - Right: "Işık", "IŞIK (2)", "ipek" and "İpek (2)". In Turkish, I is the capital of ı, and İ of i. NOTES.md says "Names count as the same if they differ only in capitals", and README.md agrees. Neither makes an exception.
   - Seen: the lobby lists all four as they were typed, with no numbers.

### For the owner to decide
- **Disabling an admin leaves their invitations working.** An admin invited a spare address as an admin, and a second admin then disabled the first. The spare's link still worked, and that account disabled the second admin and enabled the first again. "People" does list the invitation, and can delete it. Should disabling someone end the invitations that they sent?
- **A player who never makes a move can win.** In a one-round contest, Ann opened 8, shouted 13, and called time twice on Bo. The result was "Bo wins!", since "Bo takes a prize with 0." NOTES.md says that a shout that was filled in counts, so this needs no answer unless you've changed your mind.
