// What becomes of someone's invitations when they're disabled or demoted.
import test_tabs { css }
import server/scenarios { TestClient, anonymous, checkpoint, kill, start, wait }
import ./account { mailed_code, signed_in }
import ./main { play }
import ./people { invited }
import ./reset
import ./roles { Role }

with scenarios

// Returns the code in the link that they're mailed.
fn invite(sender: TestClient, name: Str, role: Role = :member) -> Text {
  since = checkpoint()
  sender.send(Server.people.invite(name, "{name}@example.com", role))
  mailed_code(name, since)
}

// Uses the link, and returns whether it was accepted.
fn lets_in(link: Str) -> Bool {
  anonymous().send(Server.reset.set_password(link, "a-password")) catch refusal {
    expect refusal.kind is :invalid
    return false
  }

  true
}

test "disabling an admin ends her open invitations for good, and no others" with test_tabs {
  play(() => {
    ((ann, _), (dan, _)) = (invited("ann", :admin), invited("dan", :admin))
    (spare, bo, cy) = (invite(ann, "spare", :admin), invite(ann, "bo"), invite(dan, "cy"))
    expect lets_in(bo)
    kill()
    start([])

    office = dan.open_tab("/people")
    expect office.has_text(css(".list"), "spare")
    office.click("Disable ann@example.com")
    expect not office.has_text(css(".list"), "spare")
    expect not lets_in(spare)

    // Until ten minutes have passed, no second link would be sent in any case.
    wait(11m)
    since = checkpoint()
    anonymous().send(Server.reset.send_link("spare@example.com"))
    wait(1m)
    expect since.outgoing_calls("MAIL spare@example.com").is_empty()

    expect signed_in("bo").send(Server.account.my_name()) == "bo"
    expect lets_in(cy)
    office.click("Enable ann@example.com")
    expect not lets_in(spare)
  })
}

test "a demotion ends the invitations that she sent last, and a promotion ends none" {
  play(() => {
    ((ann, ann_id), (dan, _)) = (invited("ann", :admin), invited("dan", :admin))
    (spare, _) = (invite(ann, "spare", :admin), invite(ann, "eve"))
    eve = invite(dan, "eve")
    dan.send(Server.people.set_role(ann_id, :staff))
    expect not lets_in(spare)
    expect lets_in(eve)

    fay = invite(ann, "fay")
    dan.send(Server.people.set_role(ann_id, :admin))
    expect lets_in(fay)
    expect not lets_in(spare)
  })
}
