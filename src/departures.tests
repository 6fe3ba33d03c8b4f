import tasks
import server/scenarios { TestClient }
import ./helpers/actions {
  add_party, cancel, confirm_on, log_dive, move_flight, move_to, set_connection, set_wait, skip_to,
}
import ./helpers/lookups { as_seen, seaplane_of }
import ./helpers/resorts { Island, desk_with_timetable, island_with_boat }
import ./history
import ./main { play }
import ./parties
import ./people { invited }
import ./scheduling

with scenarios

test "a seaplane is confirmed only if it has yet to go, connects, and is after the wait" {
  play(() => {
    desk = desk_with_timetable()
    id = add_party(desk, "Sato", 2, "19:44")
    log_dive(invited("bo", :dive_center), id, 1, "11:30")
    expect confirm_on(desk, id, "TMA 202", 1) fails e and e.message.contains("already taken off")
    expect confirm_on(desk, id, "TMA 101", 2) fails e and e.message.contains("wait after diving")
    expect confirm_on(desk, id, "TMA 303", 2) fails e and e.message.contains("lands too late")
    confirm_on(desk, id, "TMA 202", 2)
    expect as_seen(desk, id).value.trip.confirmed?.name == "TMA 202"

    set_connection(desk, 179)
    confirm_on(desk, id, "TMA 303", 2)
    desk.send(Server.departures.release(as_seen(desk, id)))
    expect as_seen(desk, id).value.trip.confirmed is none
  })
}

test "a seaplane that's canceled, or whose times are made up, can't be confirmed" {
  play(() => {
    desk = desk_with_timetable()
    id = add_party(desk, "Sato", 4, "18:00")
    cancel(desk, "TMA 202", 4)
    expect confirm_on(desk, id, "TMA 202", 4) fails e and e.message.contains("changed or canceled")

    var made_up = seaplane_of(desk, "TMA 303", 4)
    made_up.landing -= 5h
    expect desk.send(Server.departures.confirm(as_seen(desk, id), made_up)) fails e
      and e.message.contains("changed or canceled")
  })
}

test "only the front desk confirms a seaplane, releases it or checks a party out" {
  play(() => {
    id = add_party(desk_with_timetable(), "Sato", 4, "18:00")
    bo = invited("bo", each(:observer, :dive_center, :manager))
    expect confirm_on(bo, id, "TMA 202", 4) fails e and e.kind is :forbidden
    expect bo.send(Server.departures.release(as_seen(bo, id))) fails e and e.kind is :forbidden
    expect move_to(bo, id, :checked_out) fails e and e.kind is :forbidden
  })
}

test "nothing is decided from a screen that hasn't shown a new flight, seaplane or dive" {
  play(() => {
    desk = desk_with_timetable()
    id = add_party(desk, "Sato", 4, "18:00")
    seen = as_seen(desk, id)
    match each("flight", "seaplane", "dive") {
      "flight" => move_flight(desk, id, 5, "18:00")
      "seaplane" => confirm_on(desk, id, "TMA 101", 4)
      else => log_dive(invited("bo", :dive_center), id, 1, "11:30")
    }

    replies = [
      desk.post_call(Server.departures.confirm(seen, seaplane_of(desk, "TMA 202", 4))),
      desk.post_call(Server.departures.release(seen)),
      desk.post_call(Server.departures.set_stage(seen, :left)),
    ]
    expect replies.all(reply => reply.contains("changed_elsewhere"))
  })
}

test "if a late dive and a confirmation cross, the plan shows the problem whichever comes first" {
  play(() => {
    (desk, bo) = (desk_with_timetable(), invited("bo", :dive_center))
    id = add_party(desk, "Sato", 2, "18:00")
    confirming = Server.departures.confirm(as_seen(desk, id), seaplane_of(desk, "TMA 202", 2))
    simulate(only: [], () => {
      _ = tasks.map_index(2, i => {
        if i == 0 { _ = desk.post_call(confirming) } else { log_dive(bo, id, 1, "13:00") }
      })

      (schedule, trip) = (desk.send(Server.scheduling.current()), as_seen(desk, id).value.trip)
      found = planner.plan(schedule, trip, desk.send(Server.parties.time_now()))
      expect found.problems == [:dived_too_late]
    })
  })
}

test "if a longer wait and a party's leaving cross, it leaves only if it was first" {
  play(() => {
    (desk, bo) = (desk_with_timetable(), invited("bo", :dive_center))
    id = add_party(desk, "Sato", 2, "18:00")
    log_dive(bo, id, 1, "11:00")
    skip_to(desk, 2, "11:10")
    leaving = Server.departures.set_stage(as_seen(desk, id), :left)
    simulate(only: [], () => {
      _ = tasks.map_index(2, i => {
        if i == 0 { _ = desk.post_call(leaving) } else { set_wait(bo, 48) }
      })

      was_warned = desk.send(Server.history.of_party(id)).any(it => it.effect.is_warning())
      expect (as_seen(desk, id).value.trip.stage is :staying) == was_warned
    })
  })
}

test "a boat that leaves while a press is on its way makes the question due" {
  play(() => {
    Island { desk, dive_center, sato, .. } = island_with_boat()
    set_wait(dive_center, 25)
    skip_to(desk, 2, "08:59")
    stage = each(Stage.checked_out, Stage.left)
    unasked = Server.departures.set_stage(as_seen(desk, sato), stage)
    skip_to(desk, 2, "09:00")
    expect desk.send(unasked) fails e and e.code == "changed_elsewhere"
    move_to(desk, sato, stage)
  })
}

test "a party that has left is off the board and can't be changed, until it's brought back" {
  play(() => {
    (desk, bo) = (desk_with_timetable(), invited("bo", :dive_center))
    id = add_party(desk, "Sato", 4, "18:00")
    move_to(desk, id, :left)
    expect desk.send(Server.parties.on_island()).is_empty()
    expect move_flight(desk, id, 5, "18:00") fails e and e.message.contains("marked as left")

    move_to(desk, id, :checked_out)
    move_flight(desk, id, 5, "18:00")
    log_dive(bo, id, 1, "11:30")
    expect desk.send(Server.parties.on_island()).size == 1
  })
}
