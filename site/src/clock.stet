// The time that every countdown goes by. It's the server's, since a device's clock may be wrong,
// and it keeps running through an outage.
import ../../src/parties

// To the minute, as every deadline is.
pub var now = Clock.now().round_down(1m)

var device_lag = 0s

task tick {
  loop {
    await sleep(1s)
    read_clock()
  }
}

fn read_clock() { @now = (Clock.now() + @device_lag).round_down(1m) }

// This never returns, so await it in a task.
pub fn follow_server() {
  loop {
    // The page says by itself when the server can't be reached, and the last lag still holds.
    await compare_clocks() catch _ {}
    await sleep(1m)
  }
}

fn compare_clocks() {
  server_time = await Server.parties.time_now()
  @device_lag = server_time - Clock.now()
  read_clock()
}
