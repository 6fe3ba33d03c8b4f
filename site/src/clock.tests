// In a scene, the device and the server share one clock. So these tests have a fake server, for a
// resort with no parties.
import test_server { TestRequest, TestResponse, every_time }
import test_tabs { BrowserTab, css, open_blank_tab, open_tab, wait }

// The device's clock starts at 14:00 resort time.
type FakeServer { time: Text, time_takes: Duration = 0s }

FakeServer is Server {
  fn handle(edit self, request: TestRequest) -> TestResponse? {
    match request.path.cut('?').0 {
      "/_calls/parties/time_now" => reply("\"2027-03-01T{@time}:00+05:00\"").after(@time_takes)
      "/_calls/account/me" =>
        reply(`{"name":"Bo","role":"dive_center","allowed":["log_dives"],"is_on_a_team":true}`)
      "/_calls/scheduling/current" => reply(`{}`)
      "/_calls/history/warnings" | "/_calls/leavers/warned_about" | "/_calls/parties/on_island"
        | "/_calls/leavers/in_transit" | "/_calls/dives/recent" | "/_calls/boats/booked"
        | "/_calls/leavers/on_boats" => reply("[]")
      else => TestResponse { status: 503 }
    }
  }
}

fn reply(body: Str) -> TestResponse {
  TestResponse { status: 200, body, headers: [("content-type", "application/json")] }
}

fn shown(tab: BrowserTab) -> List<Text> { tab.texts(css(".resort-clock")) }

test "a device's wrong time isn't shown while the server's is on its way"
    with test_tabs, Server = FakeServer { time: "19:00", time_takes: 1500ms } {
  tab = open_tab("/dives")
  expect not shown(tab).has("14:00 resort time")
  wait(3s)
  expect shown(tab) == ["19:00 resort time"] and tab.value("Ended at") == "19:00"
}

test "a screen shows the server's time or none, whatever the device's clock and the network do"
    with test_tabs, Server = FakeServer { time: "" } {
  hour = each("09", "19")
  Server.time = "{hour}:00"
  tab = open_blank_tab()
  fault = each(test_server.NetworkMode.lost_request(1), :lost_request(every_time), :late_reply(10s))
  tab.set_network(fault, only: "time_now")
  tab.visit(each("/", "/dives"))
  for second in 0..55 {
    expect shown(tab).all(text => text == "{hour}:00 resort time")
    if second == 40 { tab.set_network(:ok) }
    wait(1s)
  }

  expect shown(tab) == ["{hour}:00 resort time"]
  tab.set_network(:offline)
  wait(2m)
  expect shown(tab) == ["{hour}:02 resort time"]
}
