import tasks
import server/scenarios { TestClient, kill, start }
import ../share/party { Stage }
import ../share/resort_time { full, march_at }
import ../share/timetable { daily }
import ./departures
import ./dives
import ./helpers/actions {
  acknowledging_all, add_party, book_boat, cancel, confirm_on, log_dive, log_dive_at, move_flight,
  move_to, retiming, set_connection, set_wait, skip_to,
}
import ./helpers/lookups { as_seen, listing_named, warned_of }
import ./helpers/resorts { Island, after_sato_left, desk_with_timetable }
import ./main { play }
import ./people { invited }
import ./scheduling

with scenarios

test "every kind of change that hurts a plan warns both teams, of just the parties that it hurts" {
  play(() => {
    (desk, bo) = (desk_with_timetable(), invited("Bo", :dive_center))
    id = add_party(desk, "Sato", 2, "18:00")
    _ = add_party(desk, "Rossi", 5, "22:00")
    expected: Text = match each(0..7) {
      0 => {
        move_flight(desk, id, 2, "15:00")
        "Aisha changed the flight from EK653, Tue 2 Mar 18:00 to EK653, Tue 2 Mar 15:00"
      }
      1 => {
        cancel(desk, "TMA 202", 2)
        "Aisha canceled TMA 202 on Tue 2 Mar"
      }
      2 => {
        confirm_on(desk, id, "TMA 101", 2)
        "Aisha confirmed TMA 101, Tue 2 Mar 07:00"
      }
      3 => {
        log_dive(bo, id, 1, "11:31")
        "Bo logged a dive that ended Mon 1 Mar 11:31"
      }
      4 => {
        _ = add_party(desk, "Late", 1, "18:00")
        "Aisha added the party, on EK653, Mon 1 Mar 18:00"
      }
      5 => {
        desk.send(Server.scheduling.remove_service(calls.Seen.of(listing_named(desk, "TMA 202"))))
        "Aisha took TMA 202 off the timetable"
      }
      else => {
        move_flight(desk, id, 2, "15:15")
        set_connection(desk, 181)
        "Aisha set 3 h 1 min to connect and 1 h to check out"
      }
    }

    expect warned_of(desk) == [expected] and warned_of(bo) == [expected]
  })
}

test "a longer wait moves the last dive alone, and breaks the plan of a party that has dived" {
  play(() => {
    (desk, bo) = (desk_with_timetable(), invited("Bo", :dive_center))
    log_dive(bo, add_party(desk, "Sato", 2, "18:00"), 1, "11:00")
    set_wait(bo, 25)
    effect = copy desk.send(Server.history.warnings())[0].effect
    expect [effect.before, effect.after].filter_map(it => it?.last_dive).map(full)
      == ["Mon 1 Mar 11:30", "Mon 1 Mar 10:30"]
    expect effect.before?.checkout == effect.after?.checkout
      and effect.new_problems == [:dived_too_late]
  })
}

test "a change that hurts nobody is in the history, and isn't a warning" {
  play(() => {
    (desk, bo) = (desk_with_timetable(), invited("Bo", :dive_center))
    id = add_party(desk, "Sato", 2, "18:00")
    log_dive(bo, id, 1, "11:30")
    bo.send(Server.dives.remove(id, bo.send(Server.dives.of_party(id))[0].id))
    cancel(desk, "TMA 101", 2)
    desk.send(Server.scheduling.add_service(daily("Extra", "13:00", "13:45")))
    confirm_on(desk, id, "Extra", 2)
    for stage in [Stage.checked_out, Stage.left, Stage.checked_out] { move_to(desk, id, stage) }
    expect warned_of(bo).is_empty()
    expect bo.send(Server.history.of_party(id)).map(change => change.what) == [
      "brought them back",
      "marked them as left",
      "checked them out",
      "confirmed Extra, Tue 2 Mar 13:00",
      "added Extra to the timetable",
      "removed the dive that ended Mon 1 Mar 11:30",
      "logged a dive that ended Mon 1 Mar 11:30",
      "added the party, on EK653, Tue 2 Mar 18:00",
    ]
  })
}

test "each team acknowledges for itself, and a warning outlasts a restart" {
  play(() => {
    (desk, bo, cy) =
      (desk_with_timetable(), invited("Bo", :dive_center), invited("Cy", each(:observer, :manager)))
    _ = add_party(desk, "Sato", 4, "18:00")
    cancel(desk, "TMA 202", 4)
    expect cy.send(acknowledging_all(cy)) fails e and e.kind is :forbidden
    desk.send(acknowledging_all(desk))
    kill()
    start([])
    expect [desk, bo, cy].map(it => warned_of(it).size) == [0, 1, 1]
    bo.send(acknowledging_all(bo))
    expect warned_of(cy).is_empty()
  })
}

test "a warning is acknowledged only under its own party, and ends when that party leaves" {
  play(() => {
    desk = desk_with_timetable()
    (sato, rossi) = (add_party(desk, "Sato", 4, "18:00"), add_party(desk, "Rossi", 5, "18:00"))
    cancel(desk, "TMA 202", 4)
    misplaced = EntryKey { party_id: rossi, id: desk.send(Server.history.warnings())[0].entry.id }
    expect desk.send(Server.history.acknowledge([misplaced])) fails e and e.kind is :not_found
    move_to(desk, sato, :checked_out)
    expect warned_of(desk) == ["Aisha canceled TMA 202 on Thu 4 Mar"]
    move_to(desk, sato, :left)
    expect warned_of(desk).is_empty()
  })
}

test "bringing a party back warns both teams of what hurt its plan while it was marked as left" {
  play(() => {
    (desk, bo) = (desk_with_timetable(), invited("Bo", :dive_center))
    id = add_party(desk, "Sato", 3, "18:00")
    move_flight(desk, id, 4, "18:00")
    if each(true, false) { confirm_on(desk, id, "TMA 202", 4) }
    move_to(desk, id, :left)
    canceled = each("TMA 202", "TMA 101")
    cancel(desk, canceled, 4)
    expect warned_of(bo).is_empty()

    move_to(desk, id, :checked_out)
    expected: List<Text> = if canceled == "TMA 202" { ["Aisha brought them back"] } else { [] }
    expect warned_of(desk) == expected and warned_of(bo) == expected
  })
}

test "two colleagues can acknowledge at once, and neither dismisses a newer warning" {
  play(() => {
    desk = desk_with_timetable()
    guides = ["Bo", "Cy"].map(name => invited(name, :dive_center))
    _ = add_party(desk, "Sato", 4, "18:00")
    cancel(desk, "TMA 202", 4)
    from_old_screen = acknowledging_all(guides[0])
    cancel(desk, "TMA 101", 4)
    simulate(only: [], () => {
      _ = tasks.map_index(2, i => guides[i].send(from_old_screen))
      expect warned_of(guides[0]) == ["Aisha canceled TMA 101 on Thu 4 Mar"]
    })
  })
}

test "a dive inside the wait of a confirmed seaplane warns, even if that no longer connects" {
  play(() => {
    (desk, bo) = (desk_with_timetable(), invited("Bo", :dive_center))
    id = add_party(desk, "Sato", 1, "20:15")
    confirm_on(desk, id, "TMA 303", 1)
    move_flight(desk, id, 1, "19:30")
    for team in [desk, bo] { team.send(acknowledging_all(team)) }
    for time in ["16:00", "16:01", "16:01"] { log_dive_at(bo, [id], march_at(1, time) - 24h) }
    for team in [desk, bo] {
      expect warned_of(team) == ["Bo logged a dive that ended Sun 28 Feb 16:01"]
    }

    expect desk.send(Server.history.warnings())[0].effect.new_problems == [:dived_too_late]
  })
}

test "a late dive warns even if a boat that's out already has the party waiting longer" {
  play(() => {
    (desk, bo) = (desk_with_timetable(), invited("Bo", :dive_center))
    id = add_party(desk, "Sato", 3, "18:00")
    _ = book_boat(bo, [id], day: 1, leaves: "13:00", ends: "15:00")
    move_flight(desk, id, 2, "12:00")
    desk.send(acknowledging_all(desk))
    log_dive(bo, id, 1, "12:30")
    expect desk.send(Server.history.warnings()).map(it => it.effect.setbacks)
      == [[:grounded_longer(march_at(2, "15:00"))]]
  })
}

// ## A party that has left

test "a dive warns if it's the latest, and its wait runs past the confirmed seaplane's takeoff" {
  play(() => {
    Island { desk, dive_center, sato, .. } = after_sato_left()
    on_sunday = march_at(1, "16:00") - 24h
    warning = "Bo logged a dive that ended Sun 28 Feb 16:01"
    for (ended, count) in [
      (on_sunday, 0),
      (on_sunday + 1m, 1),
      (on_sunday + 1m, 1),
      (on_sunday, 1),
    ] {
      log_dive_at(dive_center, [sato], ended)
      for team in [desk, dive_center] {
        expect warned_of(team) == List<Text>.filled(count, warning)
      }
    }

    expect desk.send(Server.dives.of_party(sato)).size == 4
  })
}

test "only the flight, and a confirmed seaplane as the timetable now flies it, count against a dive" {
  play(() => {
    (desk, bo) = (desk_with_timetable(), invited("Bo", :dive_center))
    id = add_party(desk, "Okafor", 1, "23:25")
    (seats, first_takeoff) =
      each(("none", "23:25"), ("canceled", "23:25"), ("retimed", "15:30"), ("rushed", "16:00"))
    if seats != "none" { confirm_on(desk, id, "TMA 303", 1) }
    move_to(desk, id, :left)
    if seats == "canceled" { cancel(desk, "TMA 303", 1) }
    if seats == "retimed" {
      _ = desk.send(retiming(listing_named(desk, "TMA 303"), "15:30"))
    }

    if seats == "rushed" { set_connection(desk, 600) }

    log_dive_at(bo, [id], march_at(1, first_takeoff) - 24h)
    expect warned_of(desk).is_empty() and warned_of(bo).is_empty()
    log_dive_at(bo, [id], march_at(1, first_takeoff) - 24h + 1m)
    expect warned_of(desk).size == 1 and warned_of(bo).size == 1
  })
}

test "a late dive revives no warning that ended at leaving, and its own lasts until acknowledged" {
  play(() => {
    (desk, bo) = (desk_with_timetable(), invited("Bo", :dive_center))
    id = add_party(desk, "Sato", 2, "18:00")
    cancel(desk, "TMA 202", 2)
    move_to(desk, id, :left)
    log_dive(bo, id, 1, "13:00")
    set_wait(bo, 48)
    expect warned_of(desk).is_empty()

    log_dive(bo, id, 1, "13:30")
    match each("removed", "flown", "restarted", "left again") {
      "removed" => bo.send(Server.dives.remove(id, bo.send(Server.dives.of_party(id))[0].id))
      "flown" => skip_to(desk, 5, "09:00")
      "restarted" => {
        kill()
        start([])
      }
      else => for stage in [Stage.checked_out, Stage.left] { move_to(desk, id, stage) }
    }

    warning: List<Text> = ["Bo logged a dive that ended Mon 1 Mar 13:30"]
    expect warned_of(bo) == warning
    bo.send(acknowledging_all(bo))
    expect warned_of(bo).is_empty() and warned_of(desk) == warning
  })
}

test "a dive that's logged while a party is away doesn't hide an earlier deadline on its return" {
  play(() => {
    (desk, bo) = (desk_with_timetable(), invited("Bo", :dive_center))
    id = add_party(desk, "Sato", 4, "18:00")
    move_to(desk, id, :left)
    cancel(desk, "TMA 202", 4)
    log_dive(bo, id, 1, "10:00")
    move_to(desk, id, :checked_out)
    expect warned_of(bo) == ["Aisha brought them back"]
  })
}

test "if a late dive and marking a party as left cross, both teams are warned whichever is first" {
  play(() => {
    (desk, bo) = (desk_with_timetable(), invited("Bo", :dive_center))
    id = add_party(desk, "Sato", 1, "23:25")
    leaving = Server.departures.set_stage(as_seen(desk, id), :left)
    simulate(only: [], () => {
      _ = tasks.map_index(2, i => {
        if i == 0 { _ = desk.post_call(leaving) } else { log_dive(bo, id, 1, "12:00") }
      })

      for team in [desk, bo] {
        expect warned_of(team) == ["Bo logged a dive that ended Mon 1 Mar 12:00"]
      }
    })
  })
}
