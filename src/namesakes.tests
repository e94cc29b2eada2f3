// Players who share a name, as each screen shows them.
import random
import test_tabs { BrowserTab, css }
import server/scenarios { wait }
import ./main { play }
import ./scenes {
  Party, let_pages_follow, party_in_lobby, start_contest, started_party, visible_part,
}
import ./hosting
import ./account

with scenarios, test_tabs

test "namesakes are numbered in the order of their seats, and again when one leaves" {
  play(() => {
    party = party_in_lobby(["Ann", "Sam", "sam", "Sam"])
    tabs = party.players[..3].map(player => party.open_tab(player))
    for tab in tabs {
      expect tab.texts(css(".list p")) == ["Ann", "Sam", "sam (2)", "Sam (3)"]
    }

    tabs[1].click("Give up my seat")
    let_pages_follow()
    for tab in tabs {
      expect tab.texts(css(".list p")) == ["Ann", "sam", "Sam (2)"]
    }

    expect tabs[2].texts(css(".own-account .wide-only")) == ["sam"]
    expect tabs[0].texts(css(".list .avatar")) == ["A", "s", "S"]
  })
}

test "a name that has a number of its own doesn't pass for a numbered one" {
  play(() => {
    party = party_in_lobby(["Sam", "Sam (2)", "Sam", "Sam (2)"])
    expect party.names(party.players[1]) == ["Sam", "Sam (2)", "Sam (3)", "Sam (2) (2)"]
  })
}

test "a player called You is numbered, and isn't taken for the viewer's own seat" {
  play(() => {
    party = party_in_lobby(["Ann", "you", "You", "Young"])
    expect party.names(party.players[1]) == ["Ann", "you (2)", "You (3)", "Young"]
    start_contest(party.ann(), party.code)
    expect party.open_tab(party.ann()).texts(css(".name")) == ["You", "you (2)", "You (3)", "Young"]
  })
}

test "an invisible character doesn't let a player pass for another, or sit with no name" {
  play(() => {
    party = party_in_lobby([
      "Sam",
      "Sam\u{200b}",
      "Sa\u{ad}m",
      "You\u{200b}",
      "\u{200e}",
      "\u{3164}",
      "Player",
      "S\u{430}m",
    ])
    for player in party.players[..2] {
      expect party.open_tab(player).texts(css(".list p")).map(visible_part) == [
        "Sam",
        "Sam (2)",
        "Sam (3)",
        "You (2)",
        "Player",
        "Player (2)",
        "Player (3)",
        "S\u{430}m",
      ]
    }

    expect party.players[1].send(Server.account.my_name()) == "Sam\u{200b}"
  })
}

test "an avatar has a name's initials, without any number or isolate" {
  play(() => {
    party = started_party(["Ann Lee", "Ann Lee", "Sam (2)", "שרה", "שרה", "\u{200e}"])
    tab = party.open_tab(party.players[0])
    expect tab.texts(css(".bar .avatar")) == ["AL", "AL", "S", "ש", "ש", "P"]
  })
}

test "the second Sam is Sam (2) from the first prize to the home list" {
  play(() => {
    party = started_party(["Ann", "Sam", "Sam"], rounds: 1)
    party.all_shout([5, 6, 9], [5, 6, 9])
    ann = party.open_tab(party.ann())
    expect ann.is_visible("Sam (2) takes this round's prize")
    expect ann.texts(css(".name")) == ["You", "Sam", "Sam (2)"]
    expect ann.texts(css(".bar .avatar")) == ["A", "S", "S"]
    ann.click("Inspect Sam (2)")
    expect ann.texts(css(".log li"))
      == ["Round 1: You inspected Sam (2) and found no bluff (9 shouted, 9 opened)."]
    ann.click("Ready for the reveal")
    expect ann.is_visible("Waiting for Sam and Sam (2).")
    party.end_round()
    let_pages_follow()
    expect ann.texts(css("h1")) == ["Sam (2) wins!"]
    expect ann.texts(css(".standings h3")) == ["1. Sam (2)", "2. Ann", "2. Sam"]
    expect ann.texts(css(".standings .avatar")) == ["S", "A", "S"]
    expect ann.name_of(css(".standings > :first-child .chart")).starts_with("Sam (2)'s shouts")
    expect ann.texts(css("thead th")) == ["Round", "Ann", "Sam", "Sam (2)"]
    ann.visit("/")
    expect ann.texts(css(".contest small")) == ["Ann, Sam, Sam (2)"]
  })
}

test "a rematch is offered under the name that its host had in the contest" {
  play(() => {
    party = started_party(["Ann", "Sam", "Sam"], rounds: 1)
    party.all_shout([1, 1, 1], [1, 1, 1])
    party.end_round()
    _ = party.players[2].send(Server.hosting.rematch(party.code))
    first_sam = party.open_tab(party.players[1])
    first_sam.click("Join Sam (2)'s rematch")
    expect first_sam.texts(css(".list p")) == ["Sam", "Sam (2)"]
  })
}

test "the host removes the right Sam, and can tell the removed ones apart" {
  play(() => {
    party = party_in_lobby(["Ann", "Sam", "Sam", "Sam"])
    host = party.open_tab(party.ann())
    host.click("Remove Sam (2)")
    expect party.board(party.players[2]).you_are_removed
    host.click("Remove Sam")
    expect host.texts(css(".list p")) == ["Ann", "Sam", "Sam (2)", "Sam (3)"]
    expect host.texts(css(".removed p")) == ["Sam (2)", "Sam (3)"]
    host.click("Let back in: Sam (3)")
    expect party.board(party.players[2]).you_are_removed
      and not party.board(party.players[1]).you_are_removed
  })
}

// ## Long names, which take a real browser to lay out

// Expects the row of players to have these names, each in full and inside its own seat.
fn expect_whole_names(tab: BrowserTab, names: [Text]) {
  expect tab.texts(css(".bar .name")) == names
  expect fits_window(tab) and not tab.overflows_horizontally(css(".bar :is(.name, .name *)"))
  (seats, holdings) = (tab.bounding_boxes(css(".bar > li")), tab.bounding_boxes(css(".holdings")))
  for i, name in tab.bounding_boxes(css(".bar .name")) {
    expect seats[i].x <= name.x and name.x + name.width <= seats[i].x + seats[i].width
    expect name.y + name.height <= holdings[i].y
  }
}

test "a phone shows the number of a long name" {
  play(() => {
    party = started_party(["Ann", "x".repeat(100), "x".repeat(100)], rounds: 1)
    ann = party.open_tab(party.ann())
    ann.resize(390, 800)
    expect_whole_names(ann, ["You", "x".repeat(100), "{"x".repeat(100)} (2)"])
  })
}

test "at a full table, no screen cuts a number off or pushes it out of the window" {
  set_time_limit(2m)
  (width, long) = each((320, "W".repeat(96)), (390, "🦪 ".repeat(48)), (1280, "W".repeat(96)))
  play(() => {
    party = party_in_lobby(["Ann", long, long, "{long} (2)", long, long, long, long], rounds: 1)
    ann = party.open_tab(party.ann())
    ann.resize(width, 800)
    expect fits_window(ann)

    // The other five never move, so that the screen lists them as those that it's waiting for.
    start_contest(party.ann(), party.code)
    present = Party { ..party, players: party.players[..3] }
    present.all_shout([1, 1, 1], [1, 2, 3])
    wait(1m)
    numbers = ["", " (2)", " (2) (2)", " (3)", " (4)", " (5)", " (6)"]
    expect_whole_names(ann, [Text("You")] + numbers.map(number => "{long.trim()}{number}"))
    expect ann.is_visible(css(".waiting")) and fits_window(ann)
    ann.click("Call time and move on")
    party.inspect(party.ann(), party.players[2])
    present.end_round()
    wait(1m)
    expect ann.is_visible(css(".turn .findings")) and fits_window(ann)

    ann.click("Call time and move on")
    _ = party.players[2].send(Server.hosting.rematch(party.code))
    let_pages_follow()
    expect ann.has_text(css(".result"), "(2)'s rematch") and fits_window(ann)
    ann.visit("/")
    expect ann.has_text(css(".contest small"), "(6)") and fits_window(ann)
  })
}

fn fits_window(tab: BrowserTab) -> Bool { not tab.overflows_horizontally(css("html")) }

// Ann's screen, once everyone has shouted 12.
fn inspecting_with(rivals: [Text]) -> (Party, BrowserTab) {
  party = started_party(["Ann"] + rivals, rounds: 1)
  for player in party.players { party.draw_and_shout(player, 1, 12) }
  (party, party.open_tab(party.ann()))
}

test "the row of players tells Lee from Wood, and Smith from Jones" {
  set_time_limit(2m)
  play(() => {
    rivals: List<Text> = [
      "Christopher Lee", "Christopher Wood", "Bo", "Alexandra Smith", "Alexandra Jones",
      "Christine", "Mary Jane Watson",
    ]

    (party, ann) = inspecting_with(rivals)
    for width in [1280, 390, 320] {
      ann.resize(width, 800)
      expect_whole_names(ann, ["You"] + rivals)
    }

    ann.click(css(".bar > :nth-child(3) button"))
    expect party.board(party.ann()).findings.map(it => copy it.shucker_id)
      == [party.seat(party.players[2]).id]
  })
}

test "a phone tells apart names of 100 letters that differ only in the 50th" {
  set_time_limit(2m)
  play(() => {
    (first, second) = ("x".repeat(100), "{"x".repeat(49)}y{"x".repeat(50)}")
    (_, ann) = inspecting_with([first, second, first])
    ann.resize(320, 800)
    expect_whole_names(ann, ["You", first, second, "{first} (2)"])
  })
}

test "a space can be seen, wherever the line ends, if only that tells two names apart" {
  set_time_limit(2m)
  play(() => {
    spaced = List.filled_by(5, i => "{"x".repeat(13 + i)} {"x".repeat(12 - i)}")
    rivals = spaced + ["x".repeat(25), "Sam Lee"]
    (_, ann) = inspecting_with(rivals)
    ann.resize(320, 800)
    expect_whole_names(ann, ["You"] + rivals)
    spaces = ann.bounding_boxes(css(".bar .name u"))
    expect spaces.size == 5 and spaces.all(space => space.width >= 3.0)
  })
}

const name_pieces: [Str] = [
  "W",
  "i",
  "Christopher",
  " ",
  "-",
  "🦪",
  "牡蠣",
  "שרה",
  "e\u{301}",
  " (2)",
]

// Seven names that are drawn from a few pieces each, and run from one letter to the limit.
fn drawn_names(seed: u64) -> List<Text> {
  var rng = random.new(seed), names = List<Text>()
  for limit in [1, 8, 16, 30, 60, 100, 100] {
    pieces = List.filled_by(1 + rng.below(4), _ => name_pieces[rng.below(name_pieces.size)])
    text = "W" + List.filled_by(limit, _ => pieces[rng.below(pieces.size)]).join("")
    names.push(text.chars.list()[..limit].map(c => "{c}").join(""))
  }

  names
}

test "whatever the names, no screen of a contest cuts one short at any width" {
  set_time_limit(3m)
  rivals = drawn_names(each(1, 2, 3))
  play(() => {
    (party, ann) = inspecting_with(rivals)
    shown = party.names(party.ann())[1..].map(name => name.words().list().join(" "))
    for width in [320, 360, 390, 639, 640, 900, 1280] {
      ann.resize(width, 800)
      expect_whole_names(ann, ["You"] + shown)
    }

    ann.resize(320, 800)
    party.end_round()
    let_pages_follow()
    expect fits_window(ann) and not ann.overflows_horizontally(css(".standings h3, thead th"))
    ann.click("Play again")
    for rival in party.players[1..] { _ = rival.send(Server.hosting.rematch(party.code)) }
    let_pages_follow()
    expect ann.texts(css(".list p")) == ["Ann"] + shown
    expect fits_window(ann) and not ann.overflows_horizontally(css(".list p"))
  })
}

test "eight players with short names fit in two rows on a phone" {
  set_time_limit(2m)
  play(() => {
    (_, ann) = inspecting_with(["Bo", "Cy", "Di", "Eve", "Fay", "Gus", "Sam Lee"])
    ann.resize(320, 800)
    tops = ann.bounding_boxes(css(".bar > li")).map(seat => seat.y)
    expect tops[0] == tops[3] and tops[3] < tops[4] and tops[4] == tops[7]
  })
}
