// The timetable and the three margins, which every party's plan follows.
import calls { Edit, Seen }
import time { Date }
import server/backend { Tx, User }
import ../share/resort_time
import ../share/schedule { DiveWait, Schedule, Transfer }
import ../share/timetable { Listing, Service }
import ./access
import ./state { ServiceRow, State }

export query current(_user: User, db: State) -> Schedule {
  claim succeeds and result == db.schedule()

  db.schedule()
}

export mutation add_service(edit db: State, edit tx: Tx, service: Service) {
  claim if succeeds {
    any id: Text {
      (old db).services.row(id) is none and db.services.row(id) == ServiceRow { service }
    }
  }

  access.permit(tx, :change_timetable)
  db.services.insert(tx.new_id(), ServiceRow { service })
}

// Every part of an Edit comes from the browser, so only the service is taken from it.
export mutation update_service(
  edit db: State,
  edit tx: Tx,
  id: Text,
  change: Edit<Listing>,
) -> Listing {
  claim if succeeds {
    db.services.row(id) is some(now)
      and now.canceled_on == (old db).services.row(id)?.canceled_on
      and any Edit<Listing>.over returned typed { now.service == typed.service }
  }

  var row = access.service_to_change(db, tx, id)
  row.service = change.over(row.listing(id)).service
  save(edit db, id, row)
}

export mutation remove_service(edit db: State, edit tx: Tx, seen: Seen<Listing>) {
  id = seen.value.id
  seen.check_unchanged(access.service_to_change(db, tx, id).listing(id))
  db.services.remove(id)
}

// One of today's seaplanes can be canceled even after its time, since it may have been held up.
export mutation set_canceled(
  edit db: State,
  edit tx: Tx,
  seen: Seen<Listing>,
  day: Date,
  is_canceled: Bool,
) {
  claim if succeeds {
    (old db).services.row(seen.value.id) is some(was)
      and db.services.row(seen.value.id) is some(now)
      and now.service == was.service
      and every other: Date {
        now.canceled_on.has(other)
          == if other == day { is_canceled } else { was.canceled_on.has(other) }
      }
  }

  id = seen.value.id
  var row = access.service_to_change(db, tx, id)
  seen.check_unchanged(row.listing(id))
  if day < resort_time.day_of(tx.now) { fail calls.invalid("That day has already passed.") }
  if not row.service.is_scheduled_on(day) {
    fail calls.invalid("That seaplane doesn't fly on that day.")
  }

  row.canceled_on.retain(other => other != day)
  if is_canceled { row.canceled_on.push(day) }
  _ = save(edit db, id, row)
}

fn save(edit db: State, id: Str, take row: ServiceRow) -> Listing {
  row.revision += 1
  db.services.put(id, row)
  row.listing(id)
}

// allow(mass-assignment): the front desk sets every field but the revision, which is set here.
export mutation set_transfer(edit db: State, edit tx: Tx, change: Edit<Transfer>) -> Transfer {
  claim if succeeds {
    db.transfer == Transfer { ..change.over(old db.transfer), revision: db.transfer.revision }
  }

  access.permit(tx, :change_timetable)
  db.transfer = Transfer { ..change.over(db.transfer), revision: db.transfer.revision + 1 }
  db.transfer
}

// allow(mass-assignment): the dive center sets every field but the revision, which is set here.
export mutation set_dive_wait(edit db: State, edit tx: Tx, change: Edit<DiveWait>) -> DiveWait {
  claim if succeeds { db.dive_wait.hours == change.over(old db.dive_wait).hours }

  access.permit(tx, :set_dive_wait)
  db.dive_wait = DiveWait { ..change.over(db.dive_wait), revision: db.dive_wait.revision + 1 }
  db.dive_wait
}
