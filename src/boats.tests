import tasks
import server/scenarios { TestClient }
import ../share/party
import ../share/planner
import ../share/resort_time { clock, march }
import ./departures
import ./dives
import ./helpers/actions {
  acknowledging_all, add_party, book_boat, cancel_boat, confirm_on, edit_boat, editing, log_dive,
  logging, move_to, set_wait, skip_to,
}
import ./helpers/lookups {
  as_seen, boats_of, dive_ends, history_of, listing_named, plan_for, the_boat, warned_of,
}
import ./helpers/resorts { Island, island, island_with_boat }
import ./history
import ./main { play }
import ./parties
import ./people { invited }

with scenarios

test "a boat may end at a party's last-dive time and no later, and moves no deadline" {
  play(() => {
    Island { desk, dive_center, sato, rossi } = island()
    plans = [sato, rossi].map(id => plan_for(desk, id))
    expect book_boat(dive_center, each([sato, rossi], [rossi, sato]), ends: "11:31") fails e
      and e.message == "The boat wasn't saved. Sato has to end their last dive by Tue 2 Mar 11:30."
    expect boats_of(desk).is_empty() and history_of(desk, rossi).size == 1

    id = book_boat(dive_center, [sato, rossi])
    expect boats_of(desk).map(it => it.id) == [id]
    expect [sato, rossi].map(it => plan_for(desk, it)) == plans
    expect warned_of(desk).is_empty() and warned_of(dive_center).is_empty()
    expect desk.send(Server.dives.recent()).is_empty()
    for party in [sato, rossi] {
      expect history_of(desk, party)[0]
        == "booked them on the boat to Manta Point, Tue 2 Mar 09:00 to 11:30"
    }
  })
}

test "a boat may already have left, but its end has to be ahead" {
  play(() => {
    Island { dive_center, rossi, .. } = island()
    skip_to(dive_center, 1, "14:00")
    expect book_boat(dive_center, [rossi], day: 1, leaves: "13:00", ends: "14:00") fails e
      and e.message.contains("has to be in the future")
    _ = book_boat(dive_center, [rossi], day: 1, leaves: "13:30", ends: "14:01")
  })
}

test "a refusal names each party that's in the way, with its own reason" {
  play(() => {
    Island { desk, dive_center, sato, rossi } = island()
    okafor = add_party(desk, "Okafor", 1, "16:00")
    (stage, reason) = each((party.Stage.checked_out, "has checked out"), (:left, "has left"))
    move_to(desk, sato, stage)
    expect book_boat(dive_center, [okafor, rossi, sato], ends: "10:00") fails e
      and e.message
        == "The boat wasn't saved. Okafor has no seaplane, and so no last-dive time. Sato {reason}."
    expect book_boat(dive_center, [rossi, "gone"]) fails e and e.kind is :not_found
    expect boats_of(desk).is_empty()
  })
}

test "a party may be on several boats, which are listed by their ends" {
  play(() => {
    Island { desk, dive_center, rossi, .. } = island_with_boat()
    _ = book_boat(dive_center, [rossi], leaves: "08:00", ends: "15:00", site: "Far Thila")
    _ = book_boat(dive_center, [rossi], leaves: "10:00", ends: "11:00", site: "")
    expect boats_of(desk).map(it => Text(it.booking.site)) == ["", "Manta Point", "Far Thila"]
    expect history_of(desk, rossi)[0] == "booked them on the boat, Tue 2 Mar 10:00 to 11:00"
  })
}

test "a seaplane inside the wait after a boat can be confirmed until the minute that it leaves" {
  play(() => {
    Island { desk, dive_center, sato, rossi } = island_with_boat()
    if each(true, false) {
      skip_to(desk, 2, "08:59")
      confirm_on(desk, sato, "TMA 101", 3)
      expect plan_for(desk, sato).problems == [:booked_too_late]
      for team in [desk, dive_center] {
        expect warned_of(team) == ["Aisha confirmed TMA 101, Wed 3 Mar 07:00"]
      }
    } else {
      skip_to(desk, 2, "09:00")
      expect confirm_on(desk, sato, "TMA 101", 3) fails e
        and e.message.contains("wait after diving")
      confirm_on(desk, sato, "TMA 202", 3)
    }

    expect plan_for(desk, rossi).problems.is_empty()
  })
}

test "a party's boats count for nothing while it has left, and warn when it's brought back" {
  play(() => {
    Island { desk, dive_center, sato, rossi } = island_with_boat()
    move_to(desk, sato, :left)
    set_wait(dive_center, 25)
    (time, problem) = each(("08:59", planner.Problem.booked_too_late), ("09:00", :dived_too_late))
    skip_to(desk, 2, time)
    expect desk.send(Server.history.warnings()).map(it => it.entry.party_id) == [rossi]

    move_to(desk, sato, :checked_out)
    for team in [desk, dive_center] {
      warnings = team.send(Server.history.warnings()).filter(it => it.entry.party_id == sato)
      expect warnings.map(it => it.effect.new_problems) == [[problem]]
    }
  })
}

// ## Editing and canceling

test "a party can't be deleted until its boat is canceled" {
  play(() => {
    Island { desk, dive_center, sato, rossi } = island_with_boat()
    expect desk.send(Server.parties.delete(as_seen(desk, rossi))) fails e
      and e.message.contains("is on a dive boat")
    cancel_boat(dive_center)
    desk.send(Server.parties.delete(as_seen(desk, rossi)))
    expect boats_of(desk).is_empty()
    expect history_of(desk, sato)[0] == "canceled the boat to Manta Point, Tue 2 Mar 09:00 to 11:30"
  })
}

test "a party that's booked too late stands in the way only of an edit that makes the end later" {
  play(() => {
    Island { desk, dive_center, sato, rossi } = island_with_boat()
    set_wait(dive_center, 25)
    edit_boat(dive_center, it => it.site = "House reef")
    edit_boat(dive_center, it => it.end_time = clock("11:00"))
    expect [sato, rossi].map(id => plan_for(desk, id).problems) == [[:booked_too_late], []]

    refusal = "The boat wasn't saved. Sato has to end their last dive by Tue 2 Mar 10:30."
    expect edit_boat(dive_center, it => it.end_time = clock("11:15")) fails e
      and e.message == refusal
    expect edit_boat(dive_center, it => it.day = march(3)) fails e
      and e.message.starts_with(refusal)
    edit_boat(dive_center, it => it.end_time = clock("10:30"))
    expect plan_for(desk, sato).problems.is_empty()
    expect history_of(desk, rossi)[0]
      == "changed the boat to House reef, Tue 2 Mar 09:00 to 11:00, "
        + "which is now the boat to House reef, Tue 2 Mar 09:00 to 10:30"
    for team in [desk, dive_center] {
      expect warned_of(team) == List<Text>.filled(2, "Bo set the wait after diving to 25 h")
    }
  })
}

test "an edit is checked for a party that it adds, even one that was on the boat before" {
  play(() => {
    Island { desk, dive_center, sato, rossi } = island_with_boat()
    patel = add_party(desk, "Patel", 6, "18:00")
    confirm_on(desk, sato, "TMA 101", 3)
    edit_boat(dive_center, it => it.party_ids = [sato, rossi, patel])
    edit_boat(dive_center, it => it.party_ids = [rossi, patel])
    expect plan_for(desk, sato).problems.is_empty()
    expect history_of(desk, sato)[0]
      == "took them off the boat to Manta Point, Tue 2 Mar 09:00 to 11:30"
    expect history_of(desk, patel)[0].starts_with("booked them on")
    expect edit_boat(dive_center, it => it.party_ids = [sato, rossi]) fails e
      and e.message == "The boat wasn't saved. Sato has to end their last dive by Tue 2 Mar 07:00."
  })
}

test "a boat that's past its end can be edited, but a changed end has to be ahead" {
  play(() => {
    Island { dive_center, rossi, .. } = island_with_boat()
    skip_to(dive_center, 2, "12:00")
    edit_boat(dive_center, it => it.party_ids = [rossi])
    ends = clock(each("11:00", "12:00"))
    expect edit_boat(dive_center, it => it.end_time = ends) fails e
      and e.message.contains("has to be in the future")
    edit_boat(dive_center, it => it.end_time = clock("12:01"))
  })
}

test "an edit that has a late boat leave now warns both teams" {
  play(() => {
    Island { desk, dive_center, sato, .. } = island_with_boat()
    confirm_on(desk, sato, "TMA 101", 3)
    skip_to(desk, 2, "08:30")
    edit_boat(dive_center, it => it.leaving_time = clock("08:30"))
    for team in [desk, dive_center] {
      expect team.send(Server.history.warnings()).last()?.effect.new_problems == [:dived_too_late]
    }
  })
}

test "a party that has left keeps its boat from ending later, and its history follows the boat" {
  play(() => {
    Island { desk, dive_center, sato, rossi } = island()
    _ = book_boat(dive_center, [sato, rossi], ends: "11:00")
    move_to(desk, sato, :left)
    expect edit_boat(dive_center, it => it.end_time = clock("11:01")) fails e
      and e.message == "The boat wasn't saved. Sato has left."

    skip_to(desk, 3, each("17:59", "18:00"))
    edit_boat(dive_center, it => it.site = "")
    cancel_boat(dive_center)
    expect history_of(desk, sato)[0] == "canceled the boat, Tue 2 Mar 09:00 to 11:00"
    expect history_of(desk, sato)[1].starts_with("changed the boat") and warned_of(desk).is_empty()
  })
}

test "an old screen can't edit or cancel a boat, even one that was changed and changed back" {
  play(() => {
    Island { dive_center, .. } = island_with_boat()
    (seen, colleague) = (the_boat(dive_center), invited("Cy", :dive_center))
    edit_boat(colleague, it => it.site = "House reef")
    if each(true, false) { edit_boat(colleague, it => it.site = "Manta Point") }

    newer = the_boat(colleague)
    expect dive_center.send(editing(seen, it => it.site = "")) fails e
      and e.code == "changed_elsewhere"
    expect dive_center.send(Server.boats.cancel(Seen.of(seen))) fails e
      and e.code == "changed_elsewhere"
    expect boats_of(colleague) == [newer]
  })
}

test "if a booking and an earlier seaplane cross, the later one is refused" {
  play(() => {
    Island { desk, dive_center, sato, rossi } = island()
    _ = book_boat(dive_center, [rossi])
    joining = editing(the_boat(desk), it => it.party_ids = [rossi, sato])
    seaplane = listing_named(desk, "TMA 101").seaplane_on(march(3))
    confirming = Server.departures.confirm(as_seen(desk, sato), seaplane)
    simulate(only: [], () => {
      replies = tasks.map_index(2, i => {
        if i == 0 { desk.post_call(confirming) } else { dive_center.post_call(joining) }
      })

      expect replies.count(reply => reply.status() < 300) == 1
      expect plan_for(desk, sato).problems.is_empty()
    })
  })
}

// ## Logging

test "only the dive center books, edits, cancels or logs a boat" {
  play(() => {
    Island { desk, sato, .. } = island_with_boat()
    cy = invited("Cy", each(:front_desk, :observer, :manager))
    skip_to(desk, 2, "10:00")
    seen = the_boat(cy)
    refusal = "Only the dive center can book, change, cancel or log a boat."
    expect book_boat(cy, [sato]) fails e and e.message == refusal
    expect edit_boat(cy, it => it.site = "") fails e and e.message == refusal
    expect cancel_boat(cy) fails e and e.message == refusal
    expect cy.send(logging(seen, [sato], "10:00")) fails e and e.message == refusal
    expect boats_of(desk) == [seen]
  })
}

test "logging a boat saves its dives as they were corrected, and ends the booking for everyone" {
  play(() => {
    Island { desk, dive_center, sato, rossi } = island_with_boat()
    patel = add_party(desk, "Patel", 6, "18:00")
    skip_to(desk, 2, "12:00")
    dive_center.send(logging(the_boat(desk), [sato, patel], "11:40"))
    expect boats_of(desk).is_empty()
    expect [sato, rossi, patel].map(id => dive_ends(desk, id))
      == [["Tue 2 Mar 11:40"], [], ["Tue 2 Mar 11:40"]]
    expect plan_for(desk, sato).problems == [:dived_too_late]
    expect plan_for(desk, rossi).wait.ends() is none

    logged = "logged the boat to Manta Point, Tue 2 Mar 09:00 to 11:30"
    expect history_of(desk, rossi)[0] == "{logged}, without them"
    expect history_of(desk, patel)[0] == "logged a dive that ended Tue 2 Mar 11:40"
    for team in [desk, dive_center] {
      expect warned_of(team) == ["Bo {logged}, with a dive that ended Tue 2 Mar 11:40"]
    }
  })
}

test "if a boat's dives are refused, none is saved and the boat stays" {
  play(() => {
    Island { desk, dive_center, sato, rossi } = island_with_boat()
    move_to(desk, sato, :left)
    seen = the_boat(desk)
    (day, now, ended, reason) = each(
      (2, "08:59", "08:00", "yet to leave"),
      (2, "12:00", "12:30", "once it has ended"),
      (3, "18:00", "11:30", "Sato has left, and their flight has departed"),
    )

    skip_to(desk, day, now)
    expect dive_center.send(logging(seen, [rossi, sato], ended)) fails e
      and e.message.contains(reason)
    expect boats_of(desk) == [seen] and [sato, rossi].all(id => dive_ends(desk, id).is_empty())
  })
}

test "a boat's dive inside the wait of a confirmed seaplane warns, even if it ended as planned" {
  play(() => {
    Island { desk, dive_center, sato, rossi } = island_with_boat()
    confirm_on(desk, sato, "TMA 101", 3)
    if each(true, false) { move_to(desk, sato, :left) }
    for team in [desk, dive_center] { team.send(acknowledging_all(team)) }
    skip_to(desk, 2, "12:00")
    dive_center.send(logging(the_boat(desk), [sato, rossi], "11:30"))
    for team in [desk, dive_center] {
      expect team.send(Server.history.warnings()).map(it => it.entry.party_id) == [sato]
    }
  })
}

test "a dive that's logged by hand leaves the boat out" {
  play(() => {
    Island { desk, dive_center, sato, .. } = island_with_boat()
    seen = the_boat(desk)
    skip_to(desk, 2, "12:00")
    log_dive(dive_center, sato, 2, "11:00")
    expect boats_of(desk) == [seen]
    expect plan_for(desk, sato).wait.ends() == resort_time.march_at(3, "11:30")
  })
}

test "of colleagues who log, edit and cancel a boat at once, exactly one succeeds" {
  play(() => {
    Island { desk, sato, .. } = island_with_boat()
    guides = ["Cy", "Di", "Ed", "Flo"].map(name => invited(name, :dive_center))
    skip_to(desk, 2, "12:00")
    seen = the_boat(desk)
    simulate(only: [], () => {
      replies = tasks.map_index(4, i => match i {
        0 | 1 => guides[i].post_call(logging(seen, [sato], "11:30"))
        2 => guides[i].post_call(editing(seen, it => it.site = ""))
        else => guides[i].post_call(Server.boats.cancel(Seen.of(seen)))
      })

      expect replies.count(reply => reply.status() < 300) == 1
      winner = replies.find_where(reply => reply.status() < 300) else panic("all were refused")
      expect dive_ends(desk, sato).size == if winner < 2 { 1 } else { 0 }
      expect boats_of(desk).size == if winner == 2 { 1 } else { 0 }
    })
  })
}

test "a boat is logged whole or not at all, and once, through a crash or a disk fault" {
  play(() => {
    Island { desk, dive_center, sato, rossi } = island_with_boat()
    skip_to(desk, 2, "12:00")
    call = logging(the_boat(desk), [sato, rossi], "11:30")
    _ = simulate(() => dive_center.post_call(call))
    for id in [sato, rossi] { expect dive_ends(desk, id).size + boats_of(desk).size == 1 }
    _ = dive_center.post_call(call)
    expect boats_of(desk).is_empty() and [sato, rossi].all(id => dive_ends(desk, id).size == 1)
  })
}
