import calls { Edit }
import server/access_test { Customer }
import server/scenarios { Reply, TestClient, anonymous, wait }
import server/two_worlds
import ../share/contest { Settings }
import ./account { joined, signed_in }
import ./main { play }
import ./people { invited }
import ./scenes { Party, party_in_lobby, rig_draw, start_contest, started_party }
import ./moves
import ./hosting
import ./lobby
import ./board

// This fails if a user can see or change what's another's, or use what's only for staff. It finds
// each export by itself. What the app is meant to share is listed here.
test "each route keeps users apart" with scenarios {
  set_time_limit(5m)
  access_test.run(play, set_up_users, [
    :shared("/_calls/account/join"),
    :shared("/_calls/reset/*"),
    // A code lets whoever has it into the lobby.
    :shared("/_calls/board/show /_calls/lobby/join"),
    :grants_access("/_calls/lobby/join"),
  ])
}

// The test above lets a `:shared` route send anything. This one plays a scene twice, changing only
// a secret, and fails if any route then sends an outsider something different.
test "only staff can tell what a member's email address is" with scenarios {
  set_time_limit(5m)
  two_worlds.run(play, worlds => {
    (admin, (bo, _)) = (signed_in("admin"), invited("bo"))
    _ = worlds.secretly_either(
      owner: admin,
      outsiders: [bo, anonymous()],
      () => admin.post_call(Server.people.invite("Ann", "ann@example.com", :member)),
      () => admin.post_call(Server.people.invite("Ann", "amy@example.com", :member)),
    )
    show_the_hard_calls(bo)
  })
}

// two_worlds can't make up working arguments for setting a password, changing the settings or
// calling time. So this has each of them succeed, in a contest on the side.
fn show_the_hard_calls(outsider: TestClient) {
  (guest, _) = invited("guest")
  code = outsider.send(Server.hosting.host(friday))
  _ = outsider.send(Server.lobby.change_settings(code, one_round_less()))
  guest.send(Server.lobby.join(code))
  start_contest(outsider, code)
  outsider.send(Server.moves.draw(code, 1))
  outsider.send(Server.moves.shout(code, 1, 5))
  wait(1m)
  outsider.send(Server.moves.call_time(code, 1, :shouting))
}

const friday = Settings { title: "Friday", rounds: 3, pace: :brisk }

fn one_round_less() -> Edit<Settings> { Edit.of(friday, Settings { ..friday, rounds: 2 }) }

// A player tries to open the trays early, and is refused in the same words in both worlds.
fn try_to_cut_short(party: Party, player: TestClient) {
  expect player.send(Server.lobby.change_settings(party.code, one_round_less())) fails e
    and e.kind is :forbidden
  seen = party.board(player)
  expect player.send(Server.moves.call_time(party.code, seen.round, seen.stage)) fails e
    and e.kind is :invalid
}

// Ann is bluffing in one world and honest in the other, and her rivals may be about to inspect.
test "nothing but an inspection tells anyone what's in a tray" with scenarios {
  set_time_limit(5m)
  two_worlds.run(
    play,
    worlds => {
      party = started_party()
      party.draw_and_shout(party.bo(), 4, 4)
      party.draw_and_shout(party.cy(), 4, 4)
      _ = worlds.secretly_either(
        owner: party.ann(),
        outsiders: [party.bo(), signed_in("admin"), anonymous()],
        () => ann_draws(party, 3),
        () => ann_draws(party, 9),
      )
      party.ann().send(Server.moves.shout(party.code, 1, 9))
      try_to_cut_short(party, party.bo())
      show_the_hard_calls(party.bo())
    },
    except: ["POST /_calls/moves/inspect"],
  )
}

test "an inspection doesn't tell the rest of the table the count" with scenarios {
  set_time_limit(5m)
  two_worlds.run(play, worlds => {
    party = started_party()
    party.draw_and_shout(party.bo(), 4, 4)
    party.draw_and_shout(party.cy(), 4, 4)
    _ = worlds.secretly_either(
      owner: party.cy(),
      outsiders: [party.bo()],
      () => ann_draws(party, 3),
      () => ann_draws(party, 8),
    )
    party.ann().send(Server.moves.shout(party.code, 1, 9))
    party.inspect(party.cy(), party.ann())
    party.bo().send(Server.moves.be_ready(party.code, 1))
    wait(1m)
    party.bo().send(Server.moves.call_time(party.code, 1, :inspecting))
    try_to_cut_short(party, party.bo())
    show_the_hard_calls(party.bo())
  })
}

// Bo finds 11 oysters in both worlds, though Ann's first and third counts differ. In the last round
// she draws and wanders off, so time is called on a tray that's a bluff in just one world.
test "an inspector learns no earlier or later count, even by calling time" with scenarios {
  set_time_limit(5m)
  two_worlds.run(play, worlds => {
    party = started_party()
    for i, (oysters, other_oysters) in [(3, 8), (8, 3), (1, 12)] {
      round = i + 1
      _ = worlds.secretly_either(
        owner: party.ann(),
        outsiders: [party.bo()],
        () => ann_draws(party, oysters, round),
        () => ann_draws(party, other_oysters, round),
      )
      party.draw_and_shout(party.bo(), 4, 4)
      party.draw_and_shout(party.cy(), 4, 4)
      if round == 3 { break }
      party.ann().send(Server.moves.shout(party.code, round, 15))
      if round == 2 {
        party.inspect(party.bo(), party.ann())
        party.inspect(party.bo(), party.cy())
      }

      party.end_round()
    }

    try_to_cut_short(party, party.bo())
    wait(1m)
    party.bo().send(Server.moves.call_time(party.code, 3, :shouting))
    expect party.board(party.bo()).seats[0].entries.map(entry => entry.count) == [none, 11, none]
    show_the_hard_calls(party.bo())
  })
}

// Ann will forfeit in just one world. She goes away, and Bo plays up to the last call of time.
test "the reckoning tells nobody of a rival's count before the end" with scenarios {
  set_time_limit(5m)
  two_worlds.run(
    play,
    worlds => {
      party = started_party(rounds: 2, has_reckoning: true)
      party.draw_and_shout(party.bo(), 4, 4)
      party.draw_and_shout(party.cy(), 4, 4)
      _ = worlds.secretly_either(
        owner: party.ann(),
        outsiders: [party.bo()],
        () => ann_draws(party, 5),
        () => ann_draws(party, 9),
      )
      party.ann().send(Server.moves.shout(party.code, 1, 9))
      expect party.board(party.bo()).your_prizes_not_made_up == 0
      party.end_round()
      party.draw_and_shout(party.bo(), 3, 7)
      wait(1m)
      party.bo().send(Server.moves.call_time(party.code, 2, :shouting))
      try_to_cut_short(party, party.bo())
      show_the_hard_calls(party.bo())
    },
    except: ["POST /_calls/moves/inspect"],
  )
}

// Bo finds 6 oysters in both worlds. Ann's next draw then makes up her first prize in just one.
test "the sheet's notes tell neither an inspector nor the table of a later count" with scenarios {
  set_time_limit(5m)
  two_worlds.run(
    play,
    worlds => {
      party = started_party(rounds: 4, has_reckoning: true)
      party.all_shout([3, 4, 4], [9, 4, 4])
      party.end_round()
      party.all_shout([3, 4, 4], [12, 8, 8])
      party.inspect(party.bo(), party.ann())
      party.end_round()
      _ = worlds.secretly_either(
        owner: party.ann(),
        outsiders: [party.bo(), party.cy()],
        () => ann_draws(party, 1, 3),
        () => ann_draws(party, 9, 3),
      )
      party.ann().send(Server.moves.shout(party.code, 3, 14))
      party.draw_and_shout(party.bo(), 4, 12)
      party.draw_and_shout(party.cy(), 4, 12)
      expect party.board(party.bo()).seats[0].entries.map(entry => entry.note)
        == [none, :taken_away, none]
      show_the_hard_calls(party.bo())
    },
    except: ["POST /_calls/moves/inspect"],
  )
}

fn ann_draws(party: Party, oysters: Int, round: Int = 1) -> Reply {
  rig_draw(oysters)
  party.ann().post_call(Server.moves.draw(party.code, round))
}

test "not even the host can tell what a sealed shout is" with scenarios {
  set_time_limit(5m)
  two_worlds.run(play, worlds => {
    party = started_party()
    party.bo().send(Server.moves.draw(party.code, 1))
    _ = worlds.secretly_either(
      owner: party.bo(),
      outsiders: [party.ann()],
      () => party.bo().post_call(Server.moves.shout(party.code, 1, 0)),
      () => party.bo().post_call(Server.moves.shout(party.code, 1, 40)),
    )
    expect party.ann().send(Server.moves.call_time(party.code, 1, :shouting)) fails e
      and e.message == "Finish your own turn before you call time."
    try_to_cut_short(party, party.ann())
    show_the_hard_calls(party.ann())
  })
}

test "the other players can't tell whether someone left or was removed" with scenarios {
  set_time_limit(5m)
  two_worlds.run(play, worlds => {
    party = party_in_lobby()
    unseating = Server.lobby.unseat(party.code, party.seat(party.bo()).id)
    _ = worlds.secretly_either(
      owner: party.ann(),
      outsiders: [party.cy()],
      () => party.bo().post_call(unseating),
      () => party.ann().post_call(unseating),
    )
    show_the_hard_calls(party.cy())
  })
}

// The first test finds no contest of its leaver's to try this on.
test "a player whose account is disabled can't see their contest or move in it" with scenarios {
  play(() => {
    party = started_party()
    signed_in("admin").send(Server.people.set_disabled(party.seat(party.bo()).id, true))
    expect party.bo().send(Server.board.show(party.code)) fails e and e.kind is :signed_out
    expect party.bo().send(Server.moves.draw(party.code, 1)) fails e and e.kind is :signed_out
  })
}

// List what a lower role may use after `except`, so that a route that's added later is refused too.
const only_for_admins = """
  /_calls/people/* except /_calls/people/list /_calls/people/invite /_calls/people/withdraw
  /_calls/people/set_disabled
  """

// This is called for each of two users, on one server. If the test can't make an export work, it
// prints a line to add here, and a release waits for that.
fn set_up_users(name: Str) -> Customer {
  (user, signed_out, admin) = (joined(name), joined("old-{name}"), signed_in("admin"))
  expect signed_out.post("/_calls/sign_out", "").status() == 204
  ((clerk, _), (leaver, leaver_id)) =
    (invited("clerk-{name}", :staff), invited("left-{name}", :staff))
  admin.send(Server.people.invite("new-{name}", "new-{name}@example.com", :member))
  rival = joined("rival-{name}")
  play_a_contest(name, user, rival)
  Customer {
    people: [user, rival],
    staff: [copy admin, copy clerk],  // They may see every user's data.
    staff_only: ["/_calls/people/*"],
    refused: [(signed_out, "/_calls/account/my_name"), (clerk, only_for_admins)],
    leavers: [(leaver, admin.new_call(Server.people.set_disabled(leaver_id, true)))],
  }
}

fn play_a_contest(title: Str, host: TestClient, rival: TestClient) {
  code = host.send(Server.hosting.host(Settings { title, rounds: 1, pace: :brisk }))
  rival.send(Server.lobby.join(code))
  start_contest(host, code)
  for player in [host, rival] {
    player.send(Server.moves.draw(code, 1))
    player.send(Server.moves.shout(code, 1, 20))
  }

  host.send(Server.moves.inspect(code, 1, host.send(Server.board.show(code)).seats[1].id))
  host.send(Server.moves.be_ready(code, 1))
  wait(1m)
  host.send(Server.moves.call_time(code, 1, :inspecting))
  _ = host.send(Server.hosting.rematch(code))
}
