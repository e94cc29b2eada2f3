// What becomes of someone's invitations when they're disabled or demoted.
import tasks
import test_tabs { css }
import server/scenarios { TestClient, anonymous, checkpoint, kill, start, wait }
import ./account { mailed_code, signed_in }
import ./main { play }
import ./people { id_of, invited }
import ./reset
import ./roles { Role }

with scenarios

// Returns the code in the link that they're mailed.
fn invite(sender: TestClient, name: Str, role: Role = :member) -> Text {
  since = checkpoint()
  sender.send(Server.people.invite(name, "{name}@example.com", role))
  mailed_code(name, since)
}

// Uses the link, and returns whether it was accepted.
fn lets_in(link: Str) -> Bool {
  anonymous().send(Server.reset.set_password(link, "a-password")) catch refusal {
    expect refusal.kind is :invalid
    return false
  }

  true
}

fn names_listed(staff: TestClient) -> List<Text> {
  staff.send(Server.people.list()).map(person => copy person.name)
}

test "disabling an admin ends her open invitations for good, and no others" with test_tabs {
  play(() => {
    ((ann, _), (dan, _)) = (invited("ann", :admin), invited("dan", :admin))
    (spare, bo, cy) = (invite(ann, "spare", :admin), invite(ann, "bo"), invite(dan, "cy"))
    expect lets_in(bo)
    kill()
    start([])

    office = dan.open_tab("/people")
    expect office.has_text(css(".list"), "spare")
    office.click("Disable ann@example.com")
    expect not office.has_text(css(".list"), "spare")
    expect not lets_in(spare)

    // Until ten minutes have passed, no second link would be sent in any case.
    wait(11m)
    since = checkpoint()
    anonymous().send(Server.reset.send_link("spare@example.com"))
    wait(1m)
    expect since.outgoing_calls("MAIL spare@example.com").is_empty()

    expect signed_in("bo").send(Server.account.my_name()) == "bo"
    expect lets_in(cy)
    office.click("Enable ann@example.com")
    expect not lets_in(spare)
  })
}

test "a demotion ends the invitations that she sent last, and a promotion ends none" {
  play(() => {
    ((ann, ann_id), (dan, _)) = (invited("ann", :admin), invited("dan", :admin))
    (spare, _) = (invite(ann, "spare", :admin), invite(ann, "eve"))
    eve = invite(dan, "eve")
    dan.send(Server.people.set_role(ann_id, :staff))
    expect not lets_in(spare)
    expect lets_in(eve)

    fay = invite(ann, "fay")
    dan.send(Server.people.set_role(ann_id, :admin))
    expect lets_in(fay)
    expect not lets_in(spare)
  })
}

test "a deleted invitation can be sent by another admin, and an unchanged role ends none"
    with test_tabs {
  play(() => {
    ((ann, ann_id), (dan, _)) = (invited("ann", :admin), invited("dan", :admin))
    from_ann = invite(ann, "eve")
    office = dan.open_tab("/people")
    office.click("Delete eve@example.com")
    expect not lets_in(from_ann)

    (from_dan, spare) = (invite(dan, "eve"), invite(ann, "spare", :admin))
    dan.send(Server.people.set_role(ann_id, :admin))
    expect names_listed(dan).has("spare")
    office.click("Disable ann@example.com")
    expect not lets_in(spare)
    expect lets_in(from_dan)
  })
}

test "an invitation ends even if it's disabled, has expired or has been given a higher role" {
  play(() => {
    (admin, (ann, ann_id)) = (signed_in("admin"), invited("ann", :staff))
    _ = invite(ann, "eve")
    wait(8 * 24h)
    (_, _) = (invite(ann, "fay"), invite(ann, "gus"))
    admin.send(Server.people.set_disabled(id_of(admin, "fay"), true))
    admin.send(Server.people.set_role(id_of(admin, "gus"), :admin))
    admin.send(Server.people.set_disabled(ann_id, true))
    expect names_listed(admin) == ["Admin", "ann"]
  })
}

test "no invitation is left open by one that's sent or accepted just as its sender is shut out" {
  is_demotion = each(false, true)
  play(() => {
    (admin, (ann, ann_id)) = (signed_in("admin"), invited("ann", :admin))
    link = invite(ann, "eve", :admin)
    calls = [
      admin.new_call(
        if is_demotion {
          Server.people.set_role(ann_id, :member)
        } else {
          Server.people.set_disabled(ann_id, true)
        }
      ),
      anonymous().new_call(Server.reset.set_password(link, "a-password")),
      ann.new_call(Server.people.invite("spare", "spare@example.com", :admin)),
    ]

    statuses = simulate(only: [], () => tasks.map_index(3, i => calls[i].send().status()))
    expect statuses[0] == 200
    listed = names_listed(admin)
    expect listed.has("eve") == (statuses[1] == 200) and not listed.has("spare")
  })
}

// ## Any history

type Sender = ann | dan
type Guest = eve | fay | gus

type Step =
  | invite(Sender, Guest, Role)
  | accept(Guest)
  | withdraw(Guest)
  | set_role(Sender, Role)
  | set_disabled(Sender, Bool)

data Sent { sender: Sender, guest: Guest, link: Text, is_open: Bool = true }

fn close(edit sent: List<Sent>, is_ended: fn(Sent) -> Bool) {
  for edit it in sent {
    if is_ended(it) { it.is_open = false }
  }
}

// Ann and Dan begin as admins with an invitation each, and the first admin looks after them.
test "a link works just if it's the latest, and its sender hasn't since been disabled or demoted" (
  steps: List<Step>,
) {
  play(() => {
    admin = signed_in("admin")
    ids = Sender.all.map(sender => invited(sender.name, :admin).1)
    var ranks = [Role.admin.rank(), Role.admin.rank()], is_disabled = [false, false]
    var sent = List<Sent>(), accepted = Set<Guest>()
    opening: List<Step> = [:invite(:ann, :eve, :admin), :invite(:dan, :fay, :member)]
    for step in opening + steps[..min(steps.size, 12)] {
      match step {
        :invite(sender, guest, role) => {
          if is_disabled[Int(sender)] { continue }
          link = invite(signed_in(sender.name), guest.name, role) catch refusal {
            expect accepted.has(guest) or ranks[Int(sender)] < Role.admin.rank()
            expect refusal.kind is :invalid | :forbidden
            continue
          }

          close(edit sent, it => it.guest == guest)
          sent.push(Sent { sender, guest, link })
        }
        :accept(guest) => {
          latest = sent.find_last_where(it => it.guest == guest) else continue
          expect lets_in(sent[latest].link) == sent[latest].is_open
          if sent[latest].is_open { accepted.add(guest) }
          sent[latest].is_open = false
        }
        :withdraw(guest) => {
          if not sent.any(it => it.guest == guest and it.is_open) { continue }
          admin.send(Server.people.withdraw(id_of(admin, guest.name)))
          close(edit sent, it => it.guest == guest)
        }
        :set_role(sender, role) => {
          admin.send(Server.people.set_role(ids[Int(sender)], role))
          if role.rank() < ranks[Int(sender)] { close(edit sent, it => it.sender == sender) }
          ranks[Int(sender)] = role.rank()
        }
        :set_disabled(sender, disables) => {
          admin.send(Server.people.set_disabled(ids[Int(sender)], disables))
          if disables { close(edit sent, it => it.sender == sender) }
          is_disabled[Int(sender)] = disables
        }
      }
    }

    listed = names_listed(admin)
    for guest in Guest.all {
      expect listed.has(guest.name)
        == (accepted.has(guest) or sent.any(it => it.guest == guest and it.is_open))
    }

    for it in sent { expect lets_in(it.link) == it.is_open }
  })
}
