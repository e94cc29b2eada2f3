# Notes

## Open questions
None.

## Rules that must always hold
1. Nobody learns my true count before the closing chart, unless they inspect my tray. Then they learn it for that round alone. Until the end, neither the reckoning nor a note on the sheet tells them any more.
2. Nobody hears my shout until the round's shouting is over.
3. My shouted total never goes down.
4. I draw once and then shout once in a round, and neither can be changed afterward.
5. Nobody else draws for me, raises my shout or spends my inspections.
6. The highest shout takes the round's prize, whether or not it's true.
7. I have two inspections for the whole contest, and only for a rival's tray.
8. I begin with no prizes, and no round costs me its prize twice. Apart from rule 6, a prize moves in only three ways:
   - **A catch.** If I'm inspected while my latest shout is above my current count, the inspector takes one prize, whatever I shouted earlier. It's the prize of the latest round that I won and still hold, or else one that I got by a catch.
   - **A forfeit.** At the reckoning I lose each round's prize that I still hold for a shout that isn't *made up*, which means that it's above my final count. A prize that I took by a catch is never forfeited.
   - **A pass.** If a round's prize is forfeited, each player with that round's highest made-up shout gains one. Nobody does if one of its winners made up their shout, even one who lost that prize to a catch.
9. Only the host sets the number of rounds. Once the contest starts, its settings and its players are fixed, and it can't be deleted.
10. A contest lasts for the rounds that its host set. No round's shouting or inspecting ends until everyone has finished, or time is called after the wait.
11. The reckoning happens once, as the contest ends, even by calling time, and only if the contest has it on.
12. Once the host removes me, I get no seat in that contest by any route, unless the host lets me back in.
13. Nobody but the host can keep me out of a lobby or let me back in.
14. No two players in a contest are shown by the same name, and no two seats on my screen read alike, even on a phone. That has two limits. Characters that merely look alike count as different, and the blank braille cell, U+2800, is one of those. And in a name of mixed directions, a figure can be drawn on either side.
15. No name or title reverses the words or figures around it, and no invisible character in one reverses anything.
16. Every note on my sheet is true of the contest as my screen shows it, and changes no prize, verdict or result. My prizes that are noted as short are just those that "Prizes not yet made up" counts.
17. Once someone is disabled or demoted, no invitation of theirs that was still open lets anyone in. README.md gives the exception for the oldest invitations.

## Other rules

### Who may see and do what
- A visitor can read how to play, create an account and sign in.
- Anyone who is signed in can host a contest, or use a contest's code to see its lobby and take a free seat. Once it starts, only its players can tell that it exists.
- A player sees the shouts that have been heard, the prizes, the verdicts, who the table is waiting for, and their own tray. They can leave until the contest starts.
- In the lobby, the host can also change the settings, call the contest off or start it, and they alone see who has been removed. Otherwise they see no more than any other player.
- Staff and admins have no special rights in a contest.

### Hosting and the lobby
- A contest has 1 to 12 rounds. Contests are kept for good, and so are lobbies that never start.
- One account can host 200 contests in a day, by UTC. That includes rematches, and lobbies that were called off.
- With the reckoning off, the lobby warns the host if a wild shout could pay, as in a long contest with few players, and suggests the reckoning.
- Start is refused if the players have changed since the host's screen showed them.
- A removed player is told "The host has removed you from this contest." in place of "Take a seat", even if the table is full. "Let back in" lets them take a free seat again, and doesn't seat them.
- Giving up your own seat isn't a removal, and removing someone who has no seat does nothing.
- After a contest, any of its players can host a rematch, and the others are offered a seat in it. It has the same settings, and begins with nobody removed.
- Someone who has been removed from a rematch is refused if they ask for it, and no second lobby opens. If it has started without them or been called off, asking again opens a new lobby.

### A round
- A draw is 1 to 12 oysters, each as likely as the others.
- A shout is free up to 999. It may repeat the last one, or be below the true count. The page asks before it sends a raised shout that no tray could ever reach.
- Tied shouts each take a prize, and a tie for the most prizes at the end is a shared win.
- Trays are inspected after a round's shouts are heard and before the next draw, in the last round too. A round ends when everyone has said that they're ready, and until then one who is ready can still inspect.
- A tray is inspected at most once a round, and whoever comes second to it keeps their inspection.
- An inspection is spent whatever it finds. A bluffer who has no prize is exposed, and loses nothing.
- The host chooses how long the table waits for a slow player: a minute, ten minutes or a day. That runs from when the first player finishes shouting, or is ready, and even while the server is down. After it, any player who has finished can call time.
- When time is called, a player who hasn't drawn opens no oysters that round, and one who hasn't shouted repeats their last total, or 0 in the first round. That shout counts like any other, at the reckoning too, and they can play on afterward.
- A contest's tab says "Your move" in its title. In the background it looks every ten seconds, though a browser may slow that to once a minute, and a phone may stop it.

### The closing reckoning
- "Closing reckoning" is ticked in a new host form. Contests that were saved before it existed have it off.
- When it's on, the lobby, the round screen and their "How to play" say so. Outside a contest, "How to play" gives it as the host's choice.
- The winner, the standings, the home list and "Your record" go by the prizes after it. The charts and the sheet show who won each round as it was played, and mark forfeited and passed prizes by more than colour.
- The closing screen's "The reckoning" goes round by round, with forfeits first and then in seat order, or says "No prize was forfeited."
- During play, each player alone sees how many prizes they'd forfeit at their current count, if any.
- A player who is choosing a shout above their count sees the exact chance that their remaining draws will cover it, rounded down. Below 1% it's "under 1%", and with no chance, "You can't make that up." A total that they can't shout gets no chance.

### The notes on the sheet
- With the reckoning on, each shout that won its round can have one note on "Round by round". A prize that was gained by a catch has none.
- Everyone sees "taken away" once a catch has taken that round's prize, whether or not the shout was made up. It stays, even if the player then takes a prize back.
- A prize that's still held is "made up" if its winner's count has reached the shout, and otherwise says how far it is from that, as in "3 short". You always see which for your own prizes.
- During play, a rival's prize says how short it is only if you've inspected their tray in this round. It says "made up" only if the shout is 0, or is no more than a count that you found in their tray, or than a shout of theirs in which anyone's inspection found no bluff. That note lasts for as long as they hold the prize.
- On the closing sheet, everyone sees "taken away", "made up" or "forfeited" for each prize that a shout won.

### Names and titles
- Going through the seats in order, and then the removed in the order of their removal, a name that's taken gets the lowest number from 2 that makes it differ. Everyone sees the same numbers wherever that contest names its players. They can change when someone leaves a lobby, and a rematch numbers its own seats afresh.
- The two ways of typing an accented letter count as the same, and the invisible characters that make no difference are those that Unicode calls default ignorable. A name is refused as blank only if it's all spaces and zero-width spaces or joiners.
- A name or a title is drawn without its invisible characters, apart from those that shape emoji and letters. A control character, or one of U+2028, U+2029 and U+FFF9 to U+FFFC, counts as a space. "Change settings" offers the title as it's drawn, and saves it so, unless that would leave it blank.
- Hebrew and Arabic read from right to left, with any number at their end, on the left. A name or a title that also has left-to-right letters is laid out from the left.
- The row of players shows each name in full, and wraps a long one. Where two names differ only in where they have spaces, it underlines those.
