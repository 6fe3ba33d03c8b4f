import tasks
import server/scenarios { TestClient }
import ../share/resort_time { clock, march, march_at }
import ./helpers/actions { add_party, log_dive, log_dive_at, skip_to }
import ./helpers/lookups { as_seen, dive_ends }
import ./helpers/resorts { Island, after_sato_left }
import ./history
import ./main { play }
import ./parties
import ./people { invited }

with scenarios

test "only the dive center logs or removes a dive" {
  play(() => {
    id = add_party(invited("ann", :front_desk), "Sato", 4, "18:00")
    log_dive(invited("bo", :dive_center), id, 1, "10:00")
    cy = invited("cy", each(:observer, :front_desk, :manager))
    dive = copy cy.send(Server.dives.of_party(id))[0]
    refusal = "Only the dive center can change the dive log."
    expect log_dive(cy, id, 1, "11:00") fails e and e.message == refusal
    expect cy.send(Server.dives.remove(id, dive.id)) fails e and e.message == refusal
  })
}

test "a dive has to have ended, and within the last week" {
  play(() => {
    (desk, bo) = (invited("ann", :front_desk), invited("bo", :dive_center))
    id = add_party(desk, "Sato", 9, "18:00")
    expect log_dive(bo, id, 1, "14:01") fails e and e.message.contains("once it has ended")
    log_dive(bo, id, 1, "14:00")
    scenarios.wait(7 * 24h)
    expect log_dive(bo, id, 1, "13:00") fails e and e.message.contains("over a week ago")
    log_dive(bo, id, 1, "15:00")
  })
}

test "a boat's dive is logged once for each party, or else for none" {
  play(() => {
    (desk, bo) = (invited("ann", :front_desk), invited("bo", :dive_center))
    (sato, rossi) = (add_party(desk, "Sato", 4, "18:00"), add_party(desk, "Rossi", 5, "18:00"))
    expect bo.send(Server.dives.log([sato, "gone"], march(1), clock("09:00"), "")) fails e
      and e.kind is :not_found
    bo.send(Server.dives.log([sato, rossi, sato], march(1), clock("10:00"), ""))
    for id in [sato, rossi] { expect dive_ends(bo, id) == ["Mon 1 Mar 10:00"] }
  })
}

test "dives that are logged and removed at the same time don't undo each other" {
  play(() => {
    id = add_party(invited("ann", :front_desk), "Sato", 4, "18:00")
    guides = ["bo", "cy", "di"].map(name => invited(name, :dive_center))
    log_dive(guides[0], id, 1, "08:00")
    mistake = copy guides[0].send(Server.dives.of_party(id))[0]
    simulate(only: [], () => {
      _ = tasks.map_index(3, i => match i {
        0 => guides[0].send(Server.dives.remove(id, mistake.id))
        else => log_dive(guides[i], id, 1, "1{i}:00")
      })

      expect dive_ends(guides[0], id) == ["Mon 1 Mar 12:00", "Mon 1 Mar 11:00"]
    })
  })
}

test "a party can't be deleted while it has a dive in the log" {
  play(() => {
    (desk, bo) = (invited("ann", :front_desk), invited("bo", :dive_center))
    id = add_party(desk, "Sato", 4, "18:00")
    log_dive(bo, id, 1, "10:00")
    expect desk.send(Server.parties.delete(as_seen(desk, id))) fails e
      and e.message.contains("has dives")
    bo.send(Server.dives.remove(id, bo.send(Server.dives.of_party(id))[0].id))
    desk.send(Server.parties.delete(as_seen(desk, id)))
  })
}

// ## A party that has left

test "a party that has left takes dives until its flight departs, and is then refused by name" {
  play(() => {
    Island { desk, dive_center, sato, rossi } = after_sato_left()
    skip_to(desk, 1, "23:24")
    for time in ["09:00", "12:00"] { log_dive_at(dive_center, [sato, rossi], march_at(1, time)) }
    logged = dive_center.send(Server.dives.of_party(sato))
    dive_center.send(Server.dives.remove(sato, logged[1].id))
    expect desk.send(Server.history.of_party(sato))[..2].map(change => change.what)
      == ["removed the dive that ended Mon 1 Mar 09:00", "logged a dive that ended Mon 1 Mar 12:00"]

    skip_to(desk, 1, "23:25")
    refusal = "Sato has left, and their flight has departed, so their dive log can't be changed."
    expect log_dive_at(
      dive_center,
      each([sato, rossi], [rossi, sato]),
      march_at(1, "12:00"),
    ) fails e and e.message == refusal
    expect dive_center.send(Server.dives.remove(sato, logged[0].id)) fails e
      and e.message == refusal
    expect dive_ends(desk, sato) == ["Mon 1 Mar 12:00"]
    expect dive_ends(desk, rossi) == ["Mon 1 Mar 12:00", "Mon 1 Mar 09:00"]
    expect as_seen(desk, sato).value.trip.stage is :left
  })
}
