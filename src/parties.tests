import server/scenarios { anonymous }
import ./account { signed_in }
import ./main { play }

test "a new resort has no parties, and a visitor can't ask" with scenarios {
  play(() => {
    expect signed_in("admin").send(Server.parties.on_island()).is_empty()
    expect anonymous().send(Server.parties.on_island()) fails e and e.kind is :signed_out
  })
}
