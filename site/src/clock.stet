// The time that every countdown goes by. It's the server's, since a device's clock may be wrong,
// and it keeps running through an outage.

// To the minute, as every deadline is.
pub var now = Clock.now().round_down(1m)

var device_lag = 0s

task tick {
  loop {
    await sleep(1s)
    read_clock()
  }
}

fn read_clock() { @now = (Clock.now() + @device_lag).round_down(1m) }

pub fn set(server_time: Moment) {
  @device_lag = server_time - Clock.now()
  read_clock()
}
