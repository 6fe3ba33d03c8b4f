import server/access_test { Customer }
import server/scenarios { anonymous }
import server/two_worlds
import ./account { signed_in }
import ./main { play }
import ./people { as_listed, invited }

// Everyone at the resort works on the same parties, so this is about roles. It finds each export by
// itself, and fails if one works for someone whom `refused` says it shouldn't.
test "each role is refused what isn't its job" with scenarios {
  set_time_limit(5m)
  access_test.run(play, set_up_colleagues, [:shared("/*")])
}

// This plays a scene twice, changing only a secret, and fails if any route then sends an outsider
// something different.
test "only a manager can tell what someone's email address is" with scenarios {
  set_time_limit(5m)
  two_worlds.run(play, worlds => {
    (manager, desk) = (signed_in("admin"), invited("bo", :front_desk))
    _ = worlds.secretly_either(
      owner: manager,
      outsiders: [desk, anonymous()],
      () => manager.post_call(Server.people.invite("Ann", "ann@example.com", :observer)),
      () => manager.post_call(Server.people.invite("Ann", "amy@example.com", :observer)),
    )
  })
}

// Each list says what may be used, so that a route that's added later is refused too.
const for_anyone = "/_calls/account/sign_in /_calls/reset/* /_calls/session /_calls/sign_out"

// This is called twice, on one server.
fn set_up_colleagues(name: Str) -> Customer {
  (manager, desk) = (signed_in("admin"), invited(name, :front_desk))
  (signed_out, leaver) = (invited("old-{name}", :front_desk), invited("left-{name}", :front_desk))
  expect signed_out.post("/_calls/sign_out", "").status() == 204
  manager.send(Server.people.set_disabled(as_listed(manager, "left-{name}"), true))
  Customer {
    people: [desk],
    staff: [manager],
    staff_only: ["/_calls/people/*"],
    refused: [
      (signed_out, "/_calls/* except {for_anyone}"),
      (leaver, "/_calls/* except {for_anyone}"),
    ],
  }
}
