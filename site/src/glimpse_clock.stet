// How long the open flower has been on show.

pub const limit = 6s

const tick = 100ms

// A flower can't be closed sooner than this, so that a double press doesn't waste a glimpse.
const shortest_glimpse = 500ms

var looked_for = 0s

pub live time_left = limit - @looked_for
pub live has_just_begun = @looked_for < shortest_glimpse

pub fn wind_back() { @looked_for = 0s }

// Goes on from where it was stopped, until the time is up. It goes by the page's clock, since a
// tick can come late or be cut short.
pub fn run_down() {
  began = Clock.monotonic() - @looked_for
  on_exit(() => read_clock(began))
  while @looked_for < limit {
    await sleep(min(tick, @time_left))
    read_clock(began)
  }
}

fn read_clock(began: MonotonicTime) { @looked_for = min(Clock.monotonic() - began, limit) }
