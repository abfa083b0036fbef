// Decides from a wobbling stream of readings whether the scale is empty or holds a steady weight.
import ./readings { Kilograms, Reading }

// Anything lighter is mud, or a person crossing the deck.
const lightest_truck = 400

// A steady weight is the median of this many of the latest readings.
const sample_size = 5

// After a longer silence, anything may have happened on the scale.
pub const max_silence = 2s

// How long the scale has to read light before it counts as empty. That's longer after a gap in the
// readings, since an indicator that's starting up may send zeros with a truck on it.
const empty_time = 1s
const empty_time_after_gap = 5s

// Some indicators send zeros for longer, so until this long an empty scale may still have its
// truck.
const long_empty_time = 30s

// A deck may bounce below zero as a truck drives off, but not for this long.
const lost_zero_time = 1s

pub type Weight = Kilograms where it >= lightest_truck
pub type Wobble = Int where 0 <= it <= 200

// A weight is steady once its readings have stayed within `wobble` kg of each other for this long.
pub data Tolerance { wobble: Wobble = 40, settle_time: Duration = 2s }

// Only this module can make one. `follows_gap` means that the scale hasn't been steady or empty
// since the last gap in the readings, so this may be a different truck from the one before.
pub type Steady { pub readonly kg: Weight, pub readonly follows_gap: Bool }

// :light is a reading with no truck in it, which hasn't yet lasted long enough to be :empty. That
// in turn becomes :long_empty. A reading far below zero is :unsettled until it has lasted long
// enough to be :lost_zero.
pub type Sight = light | empty | long_empty | lost_zero | unsettled | steady(Steady)

data Sample { kg: Weight, at: MonotonicTime }

// Consecutive readings that are close to each other.
type Run {
  since: MonotonicTime,
  low: Weight,
  high: Weight,
  latest: List<Weight>,
  samples: ProofOnly<List<Sample>>,
}
  claim @samples.size >= @latest.size >= 1 and @samples[0].at == @since
  claim every sample in @samples { @low <= sample.kg <= @high }
  claim every kg in @latest { @low <= kg <= @high }

fn Run.new(first: Sample) -> Run {
  kg = first.kg
  Run { since: first.at, low: kg, high: kg, latest: [kg], samples: proof_only([first]) }
}

// A sample that would spread the run too far starts a new one.
fn Run.add(edit self, sample: Sample, wobble: Wobble) {
  claim @samples == [sample] or @samples == old @samples + [sample]
  claim @high - @low <= wobble

  (low, high) = (min(@low, sample.kg), max(@high, sample.kg))
  if high - low > wobble {
    self = Run(sample)
    return
  }

  (@low, @high) = (low, high)
  @samples = proof_only(@samples + [sample])
  @latest.push(sample.kg)
  if @latest.size > sample_size { _ = @latest.remove(0) }
}

fn Run.steady_weight(self, now: MonotonicTime, settle_time: Duration) -> Weight? {
  claim (result is not none) == (@latest.size >= sample_size and now - @since >= settle_time)
  claim if result is some(kg) { @low <= kg <= @high }

  if @latest.size < sample_size or now - @since < settle_time { return none }
  @latest.sorted()[sample_size / 2]
}

// Consecutive readings that are far below zero.
data Dip { since: MonotonicTime, latest: MonotonicTime }

pub type Scale {
  tolerance: Tolerance,
  run: Run? = none,
  pub readonly light_since: MonotonicTime? = none,
  dip: Dip? = none,
  last_heard: MonotonicTime? = none,
  pub readonly follows_gap: Bool = true,
}

pub fn Scale.new(tolerance: Tolerance) -> Scale {
  // A restart is a gap in the readings.
  claim every now: MonotonicTime { result.is_silent(now) }

  Scale { tolerance }
}

pub fn Scale.is_silent(self, now: MonotonicTime) -> Bool {
  claim result == not (@last_heard is some(heard) and now - heard <= 2s)

  now - (@last_heard else return true) > max_silence
}

// Whether there has been a gap in the readings since the scale was last steady or empty.
spec fn Scale.is_after_gap(self, now: MonotonicTime) -> Bool { @follows_gap or @is_silent(now) }

spec fn is_light(reading: Reading?) -> Bool { reading is some(read) and -400 < read.kg < 400 }

// A weight far below zero means that the indicator may have lost its zero.
pub fn is_good(reading: Reading) -> Bool {
  claim result == (reading.kg > -400)

  reading.kg > -lightest_truck
}

// Takes the next reading, which is none for a line that couldn't be read.
pub fn Scale.observe(edit self, reading: Reading?, now: MonotonicTime) -> Sight {
  // The run is always the latest readings, with none left out and none marked as moving.
  claim if @run is some(run) {
    reading is some(read)
      and not read.is_moving
      and run.samples.last() is some(sample)
      and sample.kg == read.kg
      and sample.at == now
      and (run.samples == [sample]
        or (old @run is some(before)
          and not (old self).is_silent(now)
          and run.samples == before.samples + [sample]))
  }

  // A steady weight is close to every reading of a run that has lasted long enough.
  claim if result is :steady(steady) {
    @run is some(run)
      and run.samples.size >= 5
      and now - run.samples[0].at >= @tolerance.settle_time
      and every sample in run.samples { (sample.kg - steady.kg).abs() <= @tolerance.wobble }
  }

  // Light readings are timed from the first, and any other line or a silence starts that again.
  claim (result is :light | :empty | :long_empty) == is_light(reading)
  claim if not is_light(reading) {
    @light_since is none
  } else if old @light_since is some(since) and not (old self).is_silent(now) {
    @light_since == since
  } else {
    @light_since == now
  }

  // The scale is empty once they've lasted a second, or five after a gap.
  claim (result is :empty | :long_empty)
    == (@light_since is some(since)
      and now - since >= if (old self).is_after_gap(now) { 5s } else { 1s })
  claim (result is :long_empty) == (@light_since is some(since) and now - since >= 30s)

  // Readings far below zero are timed in the same way, and the zero is lost after a second.
  claim if reading is some(read) and read.kg <= -400 {
    @dip
      == if old @dip is some(before) and now - before.latest <= 2s {
        Dip { since: before.since, latest: now }
      } else {
        Dip { since: now, latest: now }
      }
  } else {
    @dip is none
  }

  claim (result is :lost_zero) == (@dip is some(dip) and now - dip.since >= 1s)

  // A gap is remembered until the scale is steady or empty, and that steady weight follows it.
  claim @is_after_gap(now)
    == ((old self).is_after_gap(now) and result is :light | :lost_zero | :unsettled)
  claim if result is :steady(steady) { steady.follows_gap == (old self).is_after_gap(now) }

  // Only a good reading breaks a silence.
  claim @last_heard == if reading is some(read) and read.kg > -400 { now } else { old @last_heard }
  claim @tolerance == old @tolerance

  earlier = @dip.take()
  if reading is some(valid) and is_good(valid) { return @observe_valid(valid, now) }

  @start_over()
  if reading is none { return :unsettled }

  // These readings count towards a silence, so only a wait between two of them breaks a dip.
  since = if earlier is some(dip) and now - dip.latest <= max_silence { dip.since } else { now }
  @dip = Dip { since, latest: now }
  if now - since < lost_zero_time { :unsettled } else { :lost_zero }
}

fn Scale.start_over(edit self) { (@run, @light_since) = (none, none) }

fn Scale.observe_valid(edit self, reading: Reading, now: MonotonicTime) -> Sight {
  if @is_silent(now) {
    @start_over()
    @follows_gap = true
  }

  @last_heard = now
  kg = Weight.of(reading.kg) else return @observe_light(now)
  if reading.is_moving {
    @start_over()
    return :unsettled
  }

  @observe_truck(Sample { kg, at: now })
}

fn Scale.observe_light(edit self, now: MonotonicTime) -> Sight {
  since = @light_since else now
  (@run, @light_since) = (none, since)
  if now - since < (if @follows_gap { empty_time_after_gap } else { empty_time }) { return :light }

  @follows_gap = false
  if now - since < long_empty_time { :empty } else { :long_empty }
}

fn Scale.observe_truck(edit self, sample: Sample) -> Sight {
  @light_since = none
  if edit @run is some(run) { run.add(sample, @tolerance.wobble) } else { @run = Run(sample) }

  kg = @run?.steady_weight(sample.at, @tolerance.settle_time) else return :unsettled
  :steady(Steady { kg, follows_gap: replace(edit @follows_gap, false) })
}
