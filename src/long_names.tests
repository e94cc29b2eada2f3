// No screen cuts a long name short. Most of these take a real browser to lay out.
import random
import test_tabs { BrowserTab, css }
import server/scenarios { wait }
import ./hosting
import ./main { play }
import ./scenes { Party, let_pages_follow, party_in_lobby, start_contest, started_party }

with scenarios, test_tabs

// ## The row of players, and the screens around it

// Expects the row of players to have these names, each in full and inside its own seat.
fn expect_whole_names(tab: BrowserTab, names: [Text]) {
  expect tab.texts(css(".bar .name")) == names
  expect fits_window(tab) and not tab.overflows_horizontally(css(".bar :is(.name, .name *)"))
  (seats, holdings) = (tab.bounding_boxes(css(".bar > li")), tab.bounding_boxes(css(".holdings")))
  for i, name in tab.bounding_boxes(css(".bar .name")) {
    expect seats[i].x <= name.x and name.x + name.width <= seats[i].x + seats[i].width
    expect name.y + name.height <= holdings[i].y
  }
}

test "a phone shows the number of a long name" {
  play(() => {
    party = started_party(["Ann", "x".repeat(100), "x".repeat(100)], rounds: 1)
    ann = party.open_tab(party.ann())
    ann.resize(390, 800)
    expect_whole_names(ann, ["You", "x".repeat(100), "{"x".repeat(100)} (2)"])
  })
}

test "at a full table, no screen cuts a number off or pushes it out of the window" {
  set_time_limit(2m)
  (width, long) = each((320, "W".repeat(96)), (390, "🦪 ".repeat(48)), (1280, "W".repeat(96)))
  play(() => {
    party = party_in_lobby(["Ann", long, long, "{long} (2)", long, long, long, long], rounds: 1)
    ann = party.open_tab(party.ann())
    ann.resize(width, 800)
    expect fits_window(ann)

    // The other five never move, so that the screen lists them as those that it's waiting for.
    start_contest(party.ann(), party.code)
    present = Party { ..party, players: party.players[..3] }
    present.all_shout([1, 1, 1], [1, 2, 3])
    wait(1m)
    numbers = ["", " (2)", " (2) (2)", " (3)", " (4)", " (5)", " (6)"]
    expect_whole_names(ann, [Text("You")] + numbers.map(number => "{long.trim()}{number}"))
    expect ann.is_visible(css(".waiting")) and fits_window(ann)
    ann.click("Call time and move on")
    party.inspect(party.ann(), party.players[2])
    present.end_round()
    wait(1m)
    expect ann.is_visible(css(".turn .findings")) and fits_window(ann)

    ann.click("Call time and move on")
    _ = party.players[2].send(Server.hosting.rematch(party.code))
    let_pages_follow()
    expect ann.has_text(css(".result"), "(2)'s rematch") and fits_window(ann)
    ann.visit("/")
    expect ann.has_text(css(".contest small"), "(6)") and fits_window(ann)
  })
}

fn fits_window(tab: BrowserTab) -> Bool { not tab.overflows_horizontally(css("html")) }

// Ann's screen, once everyone has shouted 12.
fn inspecting_with(rivals: [Text]) -> (Party, BrowserTab) {
  party = started_party(["Ann"] + rivals, rounds: 1)
  for player in party.players { party.draw_and_shout(player, 1, 12) }
  (party, party.open_tab(party.ann()))
}

test "the row of players tells Lee from Wood, and Smith from Jones" {
  set_time_limit(2m)
  play(() => {
    rivals: List<Text> = [
      "Christopher Lee", "Christopher Wood", "Bo", "Alexandra Smith", "Alexandra Jones",
      "Christine", "Mary Jane Watson",
    ]

    (party, ann) = inspecting_with(rivals)
    for width in [1280, 390, 320] {
      ann.resize(width, 800)
      expect_whole_names(ann, ["You"] + rivals)
    }

    ann.click(css(".bar > :nth-child(3) button"))
    expect party.board(party.ann()).findings.map(it => copy it.shucker_id)
      == [party.seat(party.players[2]).id]
  })
}

test "a phone tells apart names of 100 letters that differ only in the 50th" {
  set_time_limit(2m)
  play(() => {
    (first, second) = ("x".repeat(100), "{"x".repeat(49)}y{"x".repeat(50)}")
    (_, ann) = inspecting_with([first, second, first])
    ann.resize(320, 800)
    expect_whole_names(ann, ["You", first, second, "{first} (2)"])
  })
}

test "a space can be seen, wherever the line ends, if only that tells two names apart" {
  set_time_limit(2m)
  play(() => {
    spaced = List.filled_by(5, i => "{"x".repeat(13 + i)} {"x".repeat(12 - i)}")
    rivals = spaced + ["x".repeat(25), "Sam Lee"]
    (_, ann) = inspecting_with(rivals)
    ann.resize(320, 800)
    expect_whole_names(ann, ["You"] + rivals)
    spaces = ann.bounding_boxes(css(".bar .name u"))
    expect spaces.size == 5 and spaces.all(space => space.width >= 3.0)
  })
}

const name_pieces: [Str] = [
  "W",
  "i",
  "Christopher",
  " ",
  "-",
  "🦪",
  "牡蠣",
  "שרה",
  "e\u{301}",
  " (2)",
]

// Seven names that are drawn from a few pieces each, and run from one letter to the limit.
fn drawn_names(seed: u64) -> List<Text> {
  var rng = random.new(seed), names = List<Text>()
  for limit in [1, 8, 16, 30, 60, 100, 100] {
    pieces = List.filled_by(1 + rng.below(4), _ => name_pieces[rng.below(name_pieces.size)])
    text = "W" + List.filled_by(limit, _ => pieces[rng.below(pieces.size)]).join("")
    names.push(text.chars.list()[..limit].map(c => "{c}").join(""))
  }

  names
}

test "whatever the names, no screen of a contest cuts one short at any width" {
  set_time_limit(3m)
  rivals = drawn_names(each(1, 2, 3))
  play(() => {
    (party, ann) = inspecting_with(rivals)
    shown = party.names(party.ann())[1..].map(name => name.words().list().join(" "))
    for width in [320, 360, 390, 639, 640, 900, 1280] {
      ann.resize(width, 800)
      expect_whole_names(ann, ["You"] + shown)
    }

    ann.resize(320, 800)
    party.end_round()
    let_pages_follow()
    expect fits_window(ann) and not ann.overflows_horizontally(css(".standings h3, thead th"))
    ann.click("Play again")
    for rival in party.players[1..] { _ = rival.send(Server.hosting.rematch(party.code)) }
    let_pages_follow()
    expect ann.texts(css(".list p")) == ["Ann"] + shown
    expect fits_window(ann) and not ann.overflows_horizontally(css(".list p"))
  })
}

test "eight players with short names fit in two rows on a phone" {
  set_time_limit(2m)
  play(() => {
    (_, ann) = inspecting_with(["Bo", "Cy", "Di", "Eve", "Fay", "Gus", "Sam Lee"])
    ann.resize(320, 800)
    tops = ann.bounding_boxes(css(".bar > li")).map(seat => seat.y)
    expect tops[0] == tops[3] and tops[3] < tops[4] and tops[4] == tops[7]
  })
}

// ## The sheet's headings

// The sheet's headings after the first round's shouts, at a table of people with these names.
fn sheet_headings(names: [Text]) -> List<Text> {
  party = started_party(names, rounds: 1)
  party.all_shout([1, 1, 1], [1, 2, 3])
  party.open_tab(party.players[0]).texts(css("thead th"))
}

test "the sheet tells apart two players whose names begin alike" {
  play(() => {
    expect sheet_headings(["Ann", "Christopher Adams", "Christopher Baker"])
      == ["Round", "Ann", "Christopher Adams", "Christopher Baker"]
  })
}

test "the sheet has the whole of every name, up to the longest that's allowed" {
  start = each("x", "я", "🦪").repeat(each(1, 20, 99))
  names: List<Text> = ["{start}a", "{start}b", "{start}c"]
  play(() => { expect sheet_headings(names)[1..] == names })
}
