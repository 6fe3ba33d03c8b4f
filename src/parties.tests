import tasks
import server/scenarios { TestClient, anonymous, kill, start, wait }
import ../share/resort_time { march }
import ../share/roles { Role }
import ./helpers/actions { add_party, details, form_of, move_flight, moving }
import ./helpers/lookups { as_seen }
import ./main { play }
import ./people { invited }

with scenarios

test "everyone at the resort sees the parties in the order of their flights, and a visitor doesn't" {
  play(() => {
    desk = invited("ann", :front_desk)
    (id, _) = (add_party(desk, "Sato", 4, "18:00"), add_party(desk, "Rossi", 3, "21:00"))
    seen = invited("bo", each(Role.all)).send(Server.parties.on_island())
    expect seen.map(party => Text(party.guests.name)) == ["Rossi", "Sato"]
    expect anonymous().send(Server.parties.on_island()) fails e and e.kind is :signed_out
    expect anonymous().send(Server.parties.one(id)) fails e and e.kind is :signed_out
  })
}

test "only the front desk adds, changes or deletes a flight, and not even a manager" {
  play(() => {
    id = add_party(invited("ann", :front_desk), "Sato", 4, "18:00")
    bo = invited("bo", each(:observer, :dive_center, :manager))
    refusal = "Only the front desk can change a party or its flight."
    expect add_party(bo, "Rossi", 4, "18:00") fails e and e.message == refusal
    expect move_flight(bo, id, 5, "18:00") fails e and e.message == refusal
    expect bo.send(Server.parties.delete(as_seen(bo, id))) fails e and e.message == refusal
  })
}

test "a flight that has gone can't be entered, but its party can still be corrected" {
  play(() => {
    desk = invited("ann", :front_desk)
    expect add_party(desk, "Sato", 1, "13:59") fails e and e.message.contains("already gone")
    id = add_party(desk, "Sato", 1, "14:30")
    wait(1h)
    expect move_flight(desk, id, 1, "14:45") fails e and e.message.contains("already gone")

    var corrected = form_of(as_seen(desk, id).value)
    corrected.guests.villa = "21"
    change = Edit.of(form_of(as_seen(desk, id).value), corrected)
    expect desk.send(Server.parties.update(id, change)).guests.villa == "21"
  })
}

test "an old screen can't change or delete a flight, even one that was changed and changed back" {
  play(() => {
    (ann, bo) = (invited("ann", :front_desk), invited("bo", :front_desk))
    id = add_party(ann, "Sato", 4, "18:00")
    on_old_screen = as_seen(ann, id)
    move_flight(bo, id, 5, "09:00")
    if each(true, false) { move_flight(bo, id, 4, "18:00") }

    newer = as_seen(bo, id).value
    expect ann.send(moving(on_old_screen.value, 6, "10:00")) fails e
      and e.code == "changed_elsewhere"
    expect ann.send(Server.parties.delete(on_old_screen)) fails e and e.code == "changed_elsewhere"
    expect as_seen(bo, id).value == newer
  })
}

test "of three colleagues who change a flight at once, exactly one succeeds" {
  play(() => {
    desks = ["ann", "bo", "cy"].map(name => invited(name, :front_desk))
    party = as_seen(desks[0], add_party(desks[0], "Sato", 4, "18:00")).value
    simulate(only: [], () => {
      replies = tasks.map_index(3, i => desks[i].post_call(moving(party, 5 + i, "18:00")))
      winner = replies.find_where(reply => reply.status() == 200) else panic("all were refused")
      expect replies.count(reply => reply.contains("changed_elsewhere")) == 2
      expect as_seen(desks[0], party.id).value.trip.flight.day == march(5 + winner)
    })
  })
}

test "a party is added once, even if it's sent again after a crash or a disk fault" {
  play(() => {
    desk = invited("ann", :front_desk)
    same_call = desk.with_header("idempotency-key", "k1")
    _ = simulate(() => same_call.post_call(Server.parties.add(details("Sato", 4, "18:00"))))
    _ = add_party(same_call, "Sato", 4, "18:00")
    expect desk.send(Server.parties.on_island()).size == 1
  })
}

test "a party that a colleague has deleted is said to be gone" {
  play(() => {
    desk = invited("ann", :front_desk)
    seen = as_seen(desk, add_party(desk, "Sato", 4, "18:00"))
    desk.send(Server.parties.delete(seen))
    expect desk.send(moving(seen.value, 5, "18:00")) fails e
      and e.message == "There's no such party. It may have been deleted."
  })
}
