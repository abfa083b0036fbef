// A recorder that goes through outages at set times.
import tasks
import server/scenarios { HostProcess, move_clock, power_loss }
import ./helpers { cross, feed, start_recorder }

pub type Outage = power_cut | killed | silence | noise | suspend

// A few of these add up to a round trip of three minutes.
pub table Length | time: Duration {
  instant        | 0s
  brief          | 20s
  minute         | 55s
  long           | 100s
  round_trip     | 185s
}

pub data Gap { start: Duration, end: Duration }

// A yard whose times are given from when its recorder first started.
pub data Shift { recorder: HostProcess, options: Text, began: Moment }

pub fn Shift.new(options: Str = "") -> Shift {
  Shift { recorder: start_recorder(options), options, began: Clock.now() }
}

pub fn Shift.elapsed(self) -> Duration { Clock.now() - @began }

// The scale is working and empty until then.
pub fn Shift.idle_until(self, end: Duration) {
  feed(@recorder, ["0"], end - @elapsed(), interval: 1s)
}

// Returns what the driver is told.
pub fn Shift.cross_at(self, at: Duration, kg: Int, command: Str) -> Text {
  @idle_until(at)
  cross(@recorder, kg, command).stdout
}

pub fn Shift.interrupt(edit self, outage: Outage, start: Duration, end: Duration) {
  @idle_until(start)
  match outage {
    :power_cut => power_loss()
    :killed => @recorder.signal(:kill)
    :silence => {}
    :noise => feed(@recorder, ["OL,GS,-------kg"], end - @elapsed(), interval: 1s)
    :suspend => move_clock(end - @elapsed())
  }

  _ = tasks.sleep(end - @elapsed())
  if outage is :power_cut | :killed { @recorder = start_recorder(@options) }
}

pub fn Shift.go_out(edit self, outage: Outage, length: Length) -> Gap {
  start = @elapsed()
  shortest = if outage is :silence | :noise | :suspend { 2s } else { 0s }
  @interrupt(outage, start, start + shortest + length.time)
  Gap { start, end: @elapsed() }
}

pub fn Shift.lose_time(edit self, loss: Duration) {
  power_loss()
  move_clock(-loss)
  @began -= loss
  @recorder = start_recorder(@options)
}
