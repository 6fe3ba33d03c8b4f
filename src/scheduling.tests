import tasks
import server/scenarios { TestClient }
import ../share/resort_time { clock, march }
import ../share/roles { Role }
import ../share/timetable { daily }
import ./helpers/actions { cancel, retiming, set_connection, set_wait }
import ./helpers/lookups { listing_named }
import ./helpers/resorts { desk_with_timetable }
import ./main { play }
import ./people { invited }

with scenarios

test "only the front desk changes the timetable, and only the dive center the wait" {
  play(() => {
    listing = listing_named(desk_with_timetable(), "TMA 202")
    role = each(Role.all)
    bo = invited("bo", role)
    expect (bo.send(retiming(listing, "11:00")) fails _) == (role is not :front_desk)
    expect (cancel(bo, "TMA 202", 2) fails _) == (role is not :front_desk)
    expect (set_connection(bo, 90) fails _) == (role is not :front_desk)
    expect (set_wait(bo, 18) fails _) == (role is not :dive_center)
  })
}

test "a cancellation can be undone, outlasts a retiming, and can't be for a day that has passed" {
  play(() => {
    desk = desk_with_timetable()
    for day in [1, 2, 3] { cancel(desk, "TMA 202", day) }
    cancel(desk, "TMA 202", 2, is_canceled: false)
    expect desk.send(retiming(listing_named(desk, "TMA 202"), "11:00")).canceled_on
      == [march(1), march(3)]
    scenarios.wait(10h)
    expect cancel(desk, "TMA 101", 1) fails e and e.message == "That day has already passed."
  })
}

test "a seaplane can't be canceled on a day that it doesn't fly" {
  play(() => {
    desk = invited("ann", :front_desk)
    mondays = Service { ..daily("Weekly", "16:00", "16:45"), weekdays: [:monday] }
    desk.send(Server.scheduling.add_service(mondays))
    expect cancel(desk, "Weekly", 2) fails e
      and e.message == "That seaplane doesn't fly on that day."
    cancel(desk, "Weekly", 8)
  })
}

test "an old screen changes nothing, even if a colleague's change has been undone since" {
  play(() => {
    (desk, divers) = (desk_with_timetable(), invited("bo", :dive_center))
    (old_schedule, old_listing) =
      (desk.send(Server.scheduling.current()), listing_named(desk, "TMA 202"))
    for is_canceled in [true, false] { cancel(desk, "TMA 202", 2, is_canceled: is_canceled) }
    for minutes in [90, 180] { set_connection(desk, minutes) }
    for hours in [18, 24] { set_wait(divers, hours) }

    replies = [
      desk.post_call(retiming(old_listing, "11:00")),
      desk.post_call(Server.scheduling.set_canceled(Seen.of(old_listing), march(2), true)),
      desk.post_call(Server.scheduling.remove_service(Seen.of(old_listing))),
      desk.post_call(Server.scheduling.set_transfer(Edit.of(old_schedule.transfer, Transfer {
        checkout_minutes: 5,
      }))),
      divers.post_call(Server.scheduling.set_dive_wait(Edit.of(old_schedule.dive_wait, DiveWait {
        hours: 12,
      }))),
    ]
    expect replies.all(reply => reply.contains("changed_elsewhere"))
  })
}

test "of three colleagues who retime a seaplane at once, exactly one succeeds" {
  play(() => {
    listing = listing_named(desk_with_timetable(), "TMA 202")
    (desks, times) =
      (["bo", "cy", "di"].map(name => invited(name, :front_desk)), ["10:00", "10:30", "11:00"])
    simulate(only: [], () => {
      replies = tasks.map_index(3, i => desks[i].post_call(retiming(listing, times[i])))
      winner = replies.find_where(reply => reply.status() == 200) else panic("all were refused")
      expect replies.count(reply => reply.contains("changed_elsewhere")) == 2
      expect listing_named(desks[0], "TMA 202").service.takeoff == clock(times[winner])
    })
  })
}
