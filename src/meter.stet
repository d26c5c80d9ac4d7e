// Counts the drafts that a search examines, and stops it when its budget or its time runs out.
must only panic explicitly

// The caller is asked whether time is up once in this many drafts.
const poll_interval = 1000

pub data Stopped {}

pub type Meter { pub readonly examined: Int, max_examined: Int, next_poll: Int }
  where 0 <= examined <= next_poll

pub fn Meter.new(examined: Size, max_examined: Int) -> Meter {
  Meter { examined, max_examined, next_poll: examined }
}

pub inline fn Meter.count_draft(edit self, is_time_up: fn() -> Bool) fails Stopped {
  if @examined >= @next_poll { @poll(is_time_up) }
  @examined += 1
}

pub inline fn Meter.count_drafts(edit self, count: Size, is_time_up: fn() -> Bool) fails Stopped {
  var left = count
  while left > @next_poll - @examined {
    decreases left - (@next_poll - @examined)

    left -= @next_poll - @examined
    @examined = @next_poll
    @poll(is_time_up)
  }

  @examined += left
}

fn Meter.poll(edit self, is_time_up: fn() -> Bool) fails Stopped {
  claim if succeeds { @examined < @next_poll }

  if @examined >= @max_examined or is_time_up() { fail Stopped {} }
  @next_poll = @examined + min(poll_interval, @max_examined - @examined)
}
