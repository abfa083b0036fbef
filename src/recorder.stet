// The event loop, which is the only owner of the yard.
import tasks
import ./indicator { Indicator }
import ./scale { Scale, Sight, Tolerance }
import ./store { Store }
import ./yard { Yard }

// The longest that the loop waits before it looks at the time.
const tick = 250ms

unique type Recorder { store: Store, yard: Yard, indicator: Indicator, scale: Scale }

// Records until the task is canceled. It fails if a change can't be saved, since only a restart can
// then tell what's on the disk.
pub fn run(take store: Store, take indicator: Indicator, tolerance: Tolerance, max_stay: Duration) {
  yard = store.recover(max_stay)
  Log.line("trucks still in the yard: {yard.inside.size}")

  var recorder = Recorder { store, yard, indicator, scale: Scale(tolerance) }
  while not tasks.is_canceled() { recorder.take_turn() }
}

fn Recorder.take_turn(edit self) {
  @indicator.connect_if_due()
  received = tasks.limit_waits(tick, () => @indicator.receive())

  now = Clock.monotonic()
  for reading in @indicator.decode(received) { @watch(@scale.observe(reading, now)) }
}

fn Recorder.watch(edit self, sight: Sight) {
  before = @yard.on_scale else return
  truck = before.receipt.truck
  @yard.watch(sight)
  if @yard.on_scale != before { @store.commit(edit @yard) }

  standing = @yard.on_scale else return Log.line("{truck} has left the scale")
  if sight is :steady(steady) and steady.follows_gap {
    if standing.may_have_left {
      Log.line("the weight on the scale has changed since {truck} was weighed")
    } else {
      Log.line("{truck} is still on the scale")
    }
  }
}
