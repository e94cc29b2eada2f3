# Notes

## Open questions
None.

## Rules that must always hold
1. Nobody learns my true count before the closing chart, unless they inspect my tray. Then they learn it for that round alone.
2. Nobody hears my shout until the round's shouting is over.
3. My shouted total never goes down.
4. I draw once and shout once in a round, and neither can be changed afterward.
5. Nobody else draws for me, raises my shout or spends my inspections.
6. The highest shout takes the round's prize, whether or not it's true.
7. I have two inspections for the whole contest, and only for a rival's tray.
8. Apart from the reckoning, I lose a prize only to an inspection, and only if my latest shout is above my current count. What I shouted earlier doesn't matter.
9. Only the host sets the number of rounds. Once the contest starts, its settings and its players are fixed, and it can't be deleted.
10. A contest lasts for the rounds that its host set. No round's shouting or inspecting ends until everyone has finished, or time is called after the wait.
11. I begin with no prizes. Apart from the reckoning, I gain one only by the highest shout or by catching a bluffer.
12. Once the host removes me, I get no seat in that contest by any route, unless the host lets me back in.
13. Nobody but the host can keep me out of a lobby or let me back in.
14. No two players in a contest are shown by the same name. No two seats on my screen read alike, even on a phone, except by letters that merely look alike.
15. At the reckoning I lose a prize only if I won it with a shout above my final count, and gain one only by the highest made-up shout of a round whose prize was forfeited.
16. The reckoning happens once, as the contest ends, and only if the contest has it on. Until then, nothing about it tells anyone anything of a rival's count.
17. No round costs me its prize twice, and a prize that I took by a catch is never forfeited.
18. Every note on my sheet is true of the contest as my screen shows it.
19. My prizes that are noted as short are just those that "Prizes not yet made up" counts.
20. The notes change no prize, verdict or result.
21. Once someone is disabled or demoted, no invitation of theirs that was still open lets anyone in.
22. No name or title reverses the words or figures around it, and no invisible character in one reverses anything.

## Who may see and do what
- **A visitor** can read how to play, create an account and sign in.
- **Anyone signed in** can host a contest. With a contest's code, they can see its lobby and take a free seat, unless its host has removed them. Once it starts, only its players can tell that it exists.
- **A player** sees the shouts that have been heard, the prizes, the verdicts, who the table is waiting for, and their own tray. They can leave until the contest starts.
- **The host** is a player who can also change the settings, remove a player or let them back in, call the contest off or start it, all from the lobby. They alone see who has been removed, until the contest starts. Otherwise they see no more than any other player.
- **Staff and admins** look after accounts. They have no special rights in a contest.

## Other rules
- A contest has 2 to 8 players and 1 to 12 rounds.
- Contests are kept for good, and so are lobbies that never start.
- One account can host 200 contests in a day, by UTC. That includes rematches, and lobbies that were called off.
- A draw is 1 to 12 oysters, each as likely as the others. A player draws before they shout.
- A shout is free up to 999. It may repeat the last one, or be below the true count.
- A catch takes one prize, which goes to the inspector. It's the prize of the latest round that the bluffer won and still holds, or else one that they got by a catch.
- With the reckoning off, a wild shout can pay in a long contest with few players. Only then does the lobby warn the host of that, and it suggests the reckoning.
- Tied shouts each take a prize, and a tie for the most prizes at the end is a shared win.
- A contest's tab says "Your move" in its title. In the background it looks every ten seconds, though a browser may slow that to once a minute, and a phone may stop it.
- The page asks before it sends a raised shout that no tray could ever reach.
- Trays are inspected after a round's shouts are heard and before the next draw, in the last round too.
- A tray is inspected at most once a round, and whoever comes second to it keeps their inspection.
- Only the inspector sees the count. The others hear the verdict.
- An inspection is spent whatever it finds. A bluffer who has no prize is exposed, and loses nothing.
- A round ends when every player has said that they're ready. Until then, one who is ready can still inspect.
- The host chooses how long the table waits for a slow player: a minute, ten minutes or a day. That runs from when the first player finishes shouting, or is ready. After it, any player who has finished can call time.
- A contest doesn't pause or end early, and the wait runs even while the server is down.
- When time is called, a player who hasn't drawn opens no oysters that round, and one who hasn't shouted repeats their last total, or 0 in the first round. They can play on afterward.
- A removed player is refused a seat with "The host has removed you from this contest.", and their lobby page says that in place of "Take a seat", even if the table is full.
- Giving up your own seat isn't a removal, and removing someone who has no seat does nothing.
- "Let back in" lets a removed player take a free seat again, and doesn't seat them.
- A removal holds for that one lobby, so a rematch begins with nobody removed.
- Going through the seats in the order that they were taken, a player is shown by their own name, unless an earlier seat is already shown by it. Then it gets " (2)", or the lowest higher number that makes it differ from every earlier seat. So the numbers can change when someone leaves a lobby.
- "You" counts as a name that's already taken, so a player called that is shown as "You (2)".
- The removed are numbered after the seats, in the order of their removal. So removing the first of two Sams leaves "Sam" at the table and "Sam (2)" among the removed.
- Names count as the same if they differ only in capitals, in spaces at the ends or in the number of spaces between words. So do the two ways of typing an accented letter, and characters that Unicode calls default ignorable make no difference.
- A name with nothing but those characters and spaces is shown in a contest as "Player", and numbered like any other. Only a name of just spaces and zero-width spaces or joiners is refused as blank. Joined emoji stay joined.
- A name or a title is drawn without its invisible characters, apart from those that shape emoji and letters. A control character, or one of U+2028, U+2029 and U+FFF9 to U+FFFC, counts as a space.
- Hebrew and Arabic read from right to left, with any number at their end, on the left. A name or title that also has left-to-right letters is laid out from the left.
- "Change settings" offers the title as it's drawn, and saves it so.
- Everyone sees the same names wherever a contest names its players, including the home list and the offer of a rematch. The rematch itself numbers its own seats afresh, and accounts keep their own names.
- The row of players shows each name in full. A long one wraps, so a full table can take more than two rows on a phone. Where two names differ only in where they have spaces, it underlines those, since the end of a line could hide one.
- Start is refused if the players have changed since the host's screen showed them.
- After a contest, any of its players can host a rematch, and the others are offered a seat in it. Someone removed from its lobby is refused if they ask for it, and no second lobby opens. If it has started without them or been called off, asking again opens a new lobby.

### The closing reckoning
- "Closing reckoning" is a setting, which is ticked in a new host form and copied to a rematch. Contests that were saved before it existed have it off.
- When it's on, the lobby, the round screen and their "How to play" say so. Outside a contest, "How to play" gives it as the host's choice.
- It's held when the contest ends, also by calling time. The winner, the standings, the home list and "Your record" go by the prizes after it.
- A shout is *made up* if it's no more than that player's final count. One that was filled in counts like any other, even if it's 0.
- A round's winner who still holds its prize forfeits it, unless their shout in that round is made up. A prize that was taken by a catch stays where it is.
- If a round's prize is forfeited, its highest made-up shout takes one prize, and tied shouts take one each. Nobody does if no shout in it is made up, or if one of its winners made theirs up, even one who lost that prize to a catch.
- The closing screen's "The reckoning" goes round by round, with forfeits first and then in seat order, or says "No prize was forfeited."
- The charts and the sheet show who won each round as it was played, and mark forfeited and passed prizes by more than colour.
- A player who is choosing a shout above their count sees the exact chance that their remaining draws will cover it, rounded down. Below 1% it's "under 1%", and with no chance, "You can't make that up." A total that they can't shout gets no chance.
- During play, each player alone sees how many prizes they'd forfeit at their current count, if any.

### The notes on the sheet
- With the reckoning on, a shout that won its round can have one note on "Round by round". Tied winners each have their own, and a prize that was gained by a catch has none.
- Everyone sees "taken away" once a catch has taken that round's prize, whether or not the shout was made up. It stays, even if the player then takes a prize back.
- A prize that's still held is "made up" if its winner's count has reached the shout, and otherwise says how far it is from that, as in "3 short". You always see which for your own prizes.
- During play, a rival's prize has those two notes only where they tell you nothing new.
- During play, a rival's prize says how short it is only if you've inspected their tray in this round. That goes when the next round begins, since they may then have drawn.
- During play, a rival's prize is "made up" only if the shout is 0, or is no more than a count that you found in their tray, or than a shout of theirs in which anyone's inspection found no bluff. That lasts for as long as they hold the prize, since counts never go down.
- On the closing sheet, everyone sees "taken away", "made up" or "forfeited" for each prize that a shout won.
