import test_tabs { css }
import server/scenarios { kill, remove_file, start, wait, write_file }
import ./account { signed_in }
import ./main { play }
import ./scenes { Party }

// The last build without a reckoning wrote this, in a scene. It has a contest of three rounds,
// whose second has just been heard. Ann has won both with shouts of 20, and has opened 4 oysters.
const journal: [u8] = embed "before_reckoning.journal"

test "a contest that was saved before there was a reckoning ends without one"
    with scenarios, test_tabs {
  play(() => {
    kill()
    for name in ["0", "end", "repeats"] { remove_file("data/state.{name}") }
    write_file("data/state.1", journal)
    start([])

    // Scenes number their calls alike, so these would pass for repeats of the journal's own.
    wait(48h)
    party = Party {
      code: "GDWK3WX",
      ann: signed_in("Ann"),
      bo: signed_in("Bo"),
      cy: signed_in("Cy"),
    }

    party.inspect(party.cy, party.ann)
    party.end_round()
    party.all_shout([2, 3, 4], [20, 9, 12])
    party.end_round()
    ann = party.open_tab(party.ann)
    expect ann.texts(css(".standings h3")) == ["1. Ann", "2. Cy", "3. Bo"]
    expect ann.texts(css(".standings .badge")) == ["2 prizes", "1 prize", "0 prizes"]
    expect not ann.has_text(css("main"), "reckoning")

    // That build didn't save which prizes were held, so Ann's could pass for taken away.
    expect ann.count(css(".entry")) == 9 and ann.count(css(".note")) == 0
  })
}
