import test_tabs { css }
import server/scenarios { anonymous, kill, remove_file, start, wait, write_file }
import ./account { signed_in }
import ./main { play }
import ./people { id_of }
import ./reset
import ./scenes { Party }
import ./moves

fn restart_on(journal: [u8]) {
  kill()
  for name in ["0", "end", "repeats"] { remove_file("data/state.{name}") }
  write_file("data/state.1", journal)
  start([])

  // Scenes number their calls alike, so the next would pass for repeats of the journal's own.
  wait(48h)
}

// The last build without a reckoning wrote this, in a scene. It has a contest of three rounds,
// whose second has just been heard. Ann has won both with shouts of 20, and has opened 4 oysters.
const before_reckoning: [u8] = embed "before_reckoning.journal"

test "a contest that was saved before there was a reckoning ends without one"
    with scenarios, test_tabs {
  play(() => {
    restart_on(before_reckoning)
    party = Party { code: "GDWK3WX", players: ["Ann", "Bo", "Cy"].map(name => signed_in(name)) }
    party.inspect(party.cy(), party.ann())
    party.end_round()
    party.all_shout([2, 3, 4], [20, 9, 12])
    party.end_round()
    ann = party.open_tab(party.ann())
    expect ann.texts(css(".standings h3")) == ["1. Ann", "2. Cy", "3. Bo"]
    expect ann.texts(css(".standings .badge")) == ["2 prizes", "1 prize", "0 prizes"]
    expect not ann.has_text(css("main"), "reckoning")

    // That build didn't save which prizes were held, so Ann's could pass for taken away.
    expect ann.count(css(".entry")) == 9 and ann.count(css(".note")) == 0
  })
}

// The last build that didn't record who sent an invitation wrote this. Ann, an admin, has invited
// Spare. She also hosts "Friday" + U+202E, whose one round has been heard: she opened 5 and shouted
// 5, and "Bo" + U+202E opened 7 and shouted 21.
const before_senders: [u8] = embed "before_senders.journal"

test "an invitation from before senders were recorded outlasts its sender" with scenarios {
  play(() => {
    restart_on(before_senders)
    admin = signed_in("admin")
    admin.send(Server.people.set_disabled(id_of(admin, "ann"), true))
    anonymous().send(Server.reset.set_password("5be510f31f9f7ab719a7934b5e5cb86n", "a-password"))
    expect signed_in("spare").send(Server.account.is_admin())
  })
}

test "an override that an earlier build saved in a name or a title doesn't reach the screen"
    with scenarios, test_tabs {
  play(() => {
    restart_on(before_senders)
    signed_in("Bo").send(Server.moves.be_ready("X2H7V86", 1))
    tab = signed_in("ann").open_tab("/contests/X2H7V86")
    expect tab.texts(css(".turn h2")) == ["Bo takes this round's prize"]
    tab.click("Ready for the reveal")
    expect tab.texts(css(".result p")) == ["Friday · 1 round"]
    expect tab.texts(css(".forfeit"))
      == ["Round 1: Bo forfeits a prize (21 shouted, 7 opened in all)."]
  })
}
