// What the page tells a player about their own shout. The figures were worked out by hand.
import test_tabs { BrowserTab, css }
import server/scenarios
import ./main { play }
import ./scenes { Party, let_pages_follow, rig_draw, started_party }

with scenarios, test_tabs

// ## The risk

test "a wild shout gets a second look, and is then allowed" {
  play(() => {
    party = started_party()
    ann = party.open_tab(party.ann())
    rig_draw(12)
    ann.click("Shuck")
    ann.type("Your running total", "120")
    expect ann.is_visible("No tray can hold more than 12 yet. Everyone will know.")
    expect ann.count(css(".bluffed")) == 24 and ann.is_visible("+84")
    ann.click("Shout it!")
    ann.click("Cancel")
    expect not party.seat(party.ann()).has_finished
    ann.click("Shout it!")
    ann.click("Shout it anyway")
    expect ann.is_visible("Your shout of 120 is sealed")
  })
}

test "only a raised shout that no tray could ever reach gets a second look" {
  play(() => {
    party = started_party(rounds: 2, has_reckoning: true)
    tabs = party.open_tabs()
    for i, total in [24, 25, 999] {
      tabs[i].click("Shuck")
      tabs[i].type("Your running total", "{total}")
      tabs[i].click("Shout it!")
      if total == 24 {
        expect tabs[i].is_visible("Your shout of 24 is sealed")
      } else {
        expect tabs[i].is_visible("Really shout {total}?")
        tabs[i].click("Shout it anyway")
      }
    }

    party.end_round()
    let_pages_follow()
    bo = tabs[1]
    bo.click("Shuck")
    expect bo.texts(css(".picks button")) == ["Hold at 25"]
    bo.click("Shout it!")
    expect bo.is_visible("Your shout of 25 is sealed")
  })
}

test "a shout of 1000 isn't called safe" {
  play(() => {
    party = started_party()
    ann = party.open_tab(party.ann())
    ann.click("Shuck")
    ann.type("Your running total", "1000")
    expect ann.texts(css(".risk")) == ["Shout a whole number from 0 to 999."]
  })
}

// Ann has 7 oysters in the second round, and shouted 4 in the first.
test "the advice is about what's typed, on each side of every limit" {
  advice: [(Str, [Str])] = [
    ("You've already shouted 4", ["0", "3"]),
    ("Your tray covers that", ["4", "7", " 7 ", "007"]),
    ("ahead of your tray", ["8", "24"]),
    ("No tray can hold more than 24", ["25", "999"]),
    ("Shout a whole number", ["1000", "99999999999999999999", "-1", "5.5", "5x", "five", ""]),
  ]

  play(() => {
    party = started_party()
    party.all_shout([2, 1, 1], [4, 1, 1])
    party.end_round()
    ann = party.open_tab(party.ann())
    rig_draw(5)
    ann.click("Shuck")
    for (words, inputs) in advice {
      for typed in inputs {
        ann.type("Your running total", typed)
        expect ann.has_text(css(".risk"), words)
      }
    }
  })
}

// ## The chance of making it up

// Opens Ann's page, and has her draw 4.
fn choosing_a_shout(party: Party) -> BrowserTab {
  ann = party.open_tab(party.ann())
  rig_draw(4)
  ann.click("Shuck")
  ann
}

fn chance_of(tab: BrowserTab, typed: Str) -> Text {
  tab.type("Your running total", typed)
  tab.texts(css(".chance")).join("")
}

test "a shout above the count shows its chance of being made up, if there's a reckoning" {
  has_reckoning = each(true, false)
  chances: [(Str, Str)] = [
    ("4", ""),
    ("6", "Chance of making it up: 100%"),
    ("7", "Chance of making it up: 99%"),
    ("16", "Chance of making it up: 61%"),
    ("27", "Chance of making it up: 2%"),
    ("28", "Chance of making it up: under 1%"),
    ("29", "You can't make that up."),
    ("1000", ""),
  ]

  play(() => {
    ann = choosing_a_shout(started_party(["Ann", "Bo"], rounds: 3, has_reckoning: has_reckoning))
    for (typed, words) in chances {
      expect chance_of(ann, typed) == (if has_reckoning { words } else { "" })
    }
  })
}

test "in the last round, no shout above the count can be made up" {
  play(() => {
    party = started_party(["Ann", "Bo"], rounds: 2, has_reckoning: true)
    party.all_shout([1, 1], [3, 1])
    party.end_round()
    ann = choosing_a_shout(party)
    expect chance_of(ann, "5") == "" and chance_of(ann, "6") == "You can't make that up."
  })
}

test "a shout that would go down gets no chance, and holding at the last one does" {
  play(() => {
    party = started_party(["Ann", "Bo"], rounds: 3, has_reckoning: true)
    party.all_shout([1, 1], [15, 1])
    party.end_round()
    ann = choosing_a_shout(party)
    expect chance_of(ann, "14") == "" and chance_of(ann, "15") == "Chance of making it up: 25%"
  })
}

// The page's numbers are at their largest here.
test "the chance is exact with eleven draws to come" {
  play(() => {
    ann = choosing_a_shout(started_party(["Ann", "Bo"], rounds: 12, has_reckoning: true))
    expect chance_of(ann, "16") == "Chance of making it up: 99%"
    expect chance_of(ann, "76") == "Chance of making it up: 50%"
    expect chance_of(ann, "136") == "Chance of making it up: under 1%"
  })
}

// ## The prizes at stake

test "each player alone sees how many prizes they'd forfeit, as they win, draw and are caught" {
  has_reckoning = each(true, false)
  play(() => {
    party = started_party(["Ann", "Bo"], rounds: 4, has_reckoning: has_reckoning)
    (ann, bo) = (party.open_tab(party.ann()), party.open_tab(party.bo()))
    seen = [
      prizes_at_stake(ann, bo, () => party.all_shout([5, 4], [9, 4])),
      prizes_at_stake(ann, bo, () => {
        party.end_round()
        party.all_shout([1, 4], [20, 8])
      }),
      prizes_at_stake(ann, bo, () => party.inspect(party.bo(), party.ann())),
      prizes_at_stake(ann, bo, () => party.end_round()),
      prizes_at_stake(ann, bo, () => {
        rig_draw(3)
        ann.click("Shuck")
      }),
    ]

    (one, two) = ("Prizes not yet made up: 1", "Prizes not yet made up: 2")
    expect seen == (if has_reckoning { [one, two, one, one, ""] } else { ["", "", "", "", ""] })
  })
}

// Returns what the bluffer's page says after these moves.
fn prizes_at_stake(bluffer: BrowserTab, honest: BrowserTab, moves: fn()) -> Text {
  moves()
  let_pages_follow()
  expect not honest.has_text(css("main"), "not yet made up")
  bluffer.texts(css(".at-stake")).join("")
}

test "the prizes at stake stay in view while the next shout is chosen" {
  play(() => {
    party = started_party(["Ann", "Bo"], rounds: 2, has_reckoning: true)
    party.all_shout([4, 4], [9, 4])
    party.end_round()
    expect choosing_a_shout(party).is_visible("Prizes not yet made up: 1")
  })
}
