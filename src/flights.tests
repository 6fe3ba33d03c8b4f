// Moving a flight for every party on it.
import tasks
import server/scenarios { TestClient }
import ../share/effects
import ../share/party
import ./helpers/actions {
  add_party, book_boat, confirm_on, log_dive, move_flight, move_to, moving, moving_all,
}
import ./helpers/lookups { all_seen, as_seen, flights_of, history_sizes }
import ./helpers/resorts { SharedFlight, shared_flight }
import ./history
import ./main { play }
import ./parties
import ./people { invited }

with scenarios

test "each party gets the flight, history and warnings that it would get if it were edited alone" {
  set_time_limit(120s)
  play(() => {
    SharedFlight { desk, sato, rossi, okafor, patel, lindqvist } = shared_flight()
    dive_center = invited("Bo", :dive_center)
    confirm_on(desk, rossi, "TMA 202", 3)
    log_dive(dive_center, sato, 1, "12:00")
    _ = book_boat(dive_center, [okafor])
    move_to(desk, okafor, :checked_out)
    (ids, rest) = ([sato, rossi, okafor], all_seen(desk, [patel, lindqvist]))
    (day, time) = each((3, "19:45"), (3, "15:14"), (2, "15:00"), (1, "15:00"))
    outcome = ids.map(id => {
      move_flight(desk, id, day, time)
      alone = latest_of(desk, id)
      move_flight(desk, id, 3, "18:00")
      alone
    })

    sizes = history_sizes(desk, ids)
    _ = desk.send(moving_all(all_seen(desk, ids), day, time))
    expect ids.map(id => latest_of(desk, id)) == outcome
    expect history_sizes(desk, ids) == sizes.map(size => size + 1)
    expect all_seen(desk, [patel, lindqvist]) == rest
  })
}

// All that the screens are sent of a party and its latest change, but for ids, times and revisions.
fn latest_of(client: TestClient, id: Str) -> (party.Guests, party.Trip, Text, effects.Effect) {
  (now, change) = (as_seen(client, id).value, client.send(Server.history.of_party(id))[0])
  (now.guests, now.trip, change.what, change.effect)
}

test "nobody moves if a caller leaves a party out, or names one that's on another flight or has left" {
  play(() => {
    SharedFlight { desk, sato, rossi, okafor, patel, lindqvist } = shared_flight()
    leaver = add_party(desk, "Leaver", 3, "18:00")
    move_to(desk, leaver, :left)
    slipped = add_party(desk, "Slipped", 3, "01:30")
    everyone = [sato, rossi, okafor, patel, lindqvist, leaver, slipped]
    before = all_seen(desk, everyone)
    for extra in [patel, lindqvist, leaver, slipped, sato, okafor] {
      expect desk.send(moving_all(all_seen(desk, [sato, rossi, okafor, extra]), 3, "19:45")) fails e
        and e.code == "changed_elsewhere"
    }

    expect desk.send(moving_all(before[..2], 3, "19:45")) fails e and e.code == "changed_elsewhere"
    expect all_seen(desk, everyone) == before
  })
}

test "an old screen moves nobody, even if a party's flight was changed and changed back" {
  set_time_limit(120s)
  play(() => {
    SharedFlight { desk, sato, rossi, okafor, .. } = shared_flight()
    on_old_screen = all_seen(desk, [sato, rossi, okafor])
    match each(0..6) {
      0 => move_flight(desk, okafor, 3, "20:00")
      1 => for time in ["20:00", "18:00"] { move_flight(desk, okafor, 3, time) }
      2 => move_flight(desk, sato, 3, "20:00")
      3 => move_to(desk, rossi, :left)
      4 => desk.send(Server.parties.delete(as_seen(desk, rossi)))
      else => _ = add_party(desk, "Newcomer", 3, "18:00")
    }

    newer = desk.send(Server.parties.on_island())
    expect desk.send(moving_all(on_old_screen, 3, "19:45")) fails e
      and e.code == "changed_elsewhere"
    expect desk.send(Server.parties.on_island()) == newer
  })
}

test "of colleagues who move a flight and edit a party on it at once, exactly one succeeds" {
  set_time_limit(120s)
  play(() => {
    SharedFlight { desk, sato, rossi, okafor, .. } = shared_flight()
    desks = [desk, invited("bo", :front_desk), invited("cy", :front_desk)]
    seen = all_seen(desk, [sato, rossi, okafor])
    saves = [
      moving_all(seen, 3, "19:00"),
      moving_all([seen[1], seen[0], seen[2]], 3, "20:00"),
      moving(seen[2], 3, "21:00"),
    ]
    simulate(only: [], () => {
      replies = tasks.map_index(3, i => desks[i].post_call(saves[i]))
      winner = replies.find_where(reply => reply.status() == 200) else panic("all were refused")
      expect replies.count(reply => reply.contains("changed_elsewhere")) == 2
      hours = all_seen(desk, [sato, rossi, okafor]).map(it => Int(it.trip.flight.time.hour))
      expect hours == [[19, 19, 19], [20, 20, 20], [18, 18, 21]][winner]
    })
  })
}

test "a crash or a disk fault moves all or none, and a second try moves each once" {
  set_time_limit(120s)
  play(() => {
    SharedFlight { desk, sato, rossi, okafor, .. } = shared_flight()
    ids = [sato, rossi, okafor]
    save = moving_all(all_seen(desk, ids), 3, "19:45")
    same_call = desk.with_header("idempotency-key", "k1")
    _ = simulate(() => same_call.post_call(save))
    expect Set.of(all_seen(desk, ids).map(it => it.trip.flight.departs())).size == 1

    _ = same_call.send(save)
    expect flights_of(desk, ids).all(it => it.ends_with("Wed 3 Mar 19:45"))
    expect history_sizes(desk, ids) == [2, 2, 2]
  })
}
