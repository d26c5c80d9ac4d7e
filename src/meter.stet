// Counts the drafts that a search examines, and stops it when its budget or its time runs out.

// The caller is asked whether time is up once in this many drafts.
const poll_interval = 1000

pub data Stopped {}

pub type Meter { pub readonly examined: Int, max_examined: Int, next_poll: Int }

pub fn Meter.new(examined: Int, max_examined: Int) -> Meter {
  Meter { examined, max_examined, next_poll: examined }
}

pub inline fn Meter.count_draft(edit self, is_time_up: fn() -> Bool) fails Stopped {
  if @examined >= @next_poll { @poll(is_time_up) }
  @examined += 1
}

pub inline fn Meter.count_drafts(edit self, count: Int, is_time_up: fn() -> Bool) fails Stopped {
  total = @examined + count
  while total > @next_poll {
    @examined = @next_poll
    @poll(is_time_up)
  }

  @examined = total
}

fn Meter.poll(edit self, is_time_up: fn() -> Bool) fails Stopped {
  if @examined >= @max_examined or is_time_up() { fail Stopped {} }
  @next_poll = min(@examined + poll_interval, @max_examined)
}
