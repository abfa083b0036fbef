// The event loop, which is the only owner of the yard.
import exec { Exec }
import system
import tasks
import ./control { Answer, CallerId, Callers, Request }
import ./corrections { Change }
import ./indicator { Indicator }
import ./readings { Reading }
import ./scale { Scale, Sight, Steady, Tolerance }
import ./store { Store }
import ./visits { Plate, Stage }
import ./wording
import ./yard { Yard }

// The longest that the loop waits before it looks at the time.
const tick = 250ms

// A turn that comes any later after the one before has been held up.
const longest_turn = tick + 100ms

// The two clocks aren't read at quite the same time, so a smaller jump is ignored.
const smallest_jump = 1s

// How often the folder is checked, apart from before each file and each answer. A slow disk would
// stall the readings if that were done at every turn.
const folder_check_interval = 1s

pub data Settings { tolerance: Tolerance, max_stay: Duration, round_trip: Duration }

// What both clocks said as a turn began. The whole turn goes by this. If a weighing read the clock
// again after a stalled save, the yard would take the scale to have been watched through the stall.
pub data Instant { wall: Moment, monotonic: MonotonicTime }

pub fn Instant.now() -> Instant { Instant { wall: Clock.now(), monotonic: Clock.monotonic() } }

// How far the wall clock has jumped since the earlier instant. It's negative if it was set back.
fn Instant.jump_since(self, earlier: Instant) -> Duration {
  jump = (@wall - earlier.wall) - (@monotonic - earlier.monotonic)
  if jump.abs() >= smallest_jump { jump } else { 0s }
}

// A request that's waiting for a steady weight.
data Waiting { caller: CallerId, truck: Plate, stage: Stage, asked_at: MonotonicTime }

unique type Recorder {
  store: Store,
  yard: Yard,
  saved: ProofOnly<Yard>,  // What was last written to the disk
  indicator: Indicator,
  scale: Scale,
  callers: Callers,
  round_trip: Duration,
  last_turn: Instant,
  folder_checked_at: MonotonicTime = MonotonicTime.distant_past(),
  suspended: Duration = 0s,  // How much time the machine's monotonic clock may have missed
  waiting: List<Waiting> = [],
  // A request from before this may be for a truck that has since driven off.
  stale_before: MonotonicTime = MonotonicTime.distant_past(),
}
  // Every change is saved, including one that nobody asked for, such as an outage's.
  claim every method {
    if succeeds and (old self).is_saved() { @is_saved() }
  }

spec fn Recorder.is_saved(self) -> Bool { @yard.can_restart_from(@saved) }

// Records until the task is canceled. It fails if a change can't be saved or the folder has gone,
// since only a restart can then tell what's on the disk.
pub fn run(
  start: Instant,
  take store: Store,
  take callers: Callers,
  take indicator: Indicator,
  settings: Settings,
) {
  // `take_requests` only refuses what isn't a request.
  claim never uses Callers.answer except [Recorder.answer, Callers.take_requests]
  claim never uses Store.commit except [Recorder.save, Store.recover]

  // Only the store changes files, in the folder that it has open. The stream is the scale's line.
  claim never uses files except [files.read, Exec.open_stream, Store.write]

  // Nothing but a reading can clear the scale, or count as watching it.
  claim never uses Scale.observe except [Recorder.take_reading]
  claim never uses Yard.watch except [Recorder.take_reading]
  claim never uses Yard.note_watched except [Recorder.take_reading]

  // The recorder starts with the yard that was recovered for the time at which it started.
  claim before Recorder.take_turn(running) {
    (Recorder.take_turn returned _)
      or (last Store.recover(_, _, start.wall, settings.round_trip) returned recovered
        and identical(running.yard, recovered))
  }

  yard = store.recover(settings.max_stay, start.wall, settings.round_trip)
  Log.line("trucks still in the yard: {yard.inside.size}")

  var recorder = Recorder {
    store,
    yard,
    saved: proof_only(yard),
    indicator,
    scale: Scale(settings.tolerance),
    callers,
    round_trip: settings.round_trip,
    last_turn: start,
  }

  while not tasks.is_canceled() { recorder.take_turn() }
}

fn Recorder.take_turn(edit self) {
  proved require @is_saved()

  // No weight is kept from an earlier turn.
  claim before Yard.weigh(_, _, _, steady, _, _) { Scale.observe returned :steady(steady) }

  @indicator.connect_if_due()
  (_, received) =
    tasks.race(() => @callers.wait(), () => tasks.limit_waits(tick, () => @indicator.receive()))

  @check_folder_if_due()
  before = @last_turn
  now = @read_clocks()

  // The lines that queued during a stall are older than `now`, so they mustn't add to how long the
  // scale has been steady or light. An unreadable line starts both again.
  if now.monotonic - before.monotonic > longest_turn { @take_reading(none, now) }

  // The readings go first, so that a request never gets a weight from before it was made.
  requests = @callers.take_requests()
  for reading in @indicator.decode(received) { @take_reading(reading, now) }

  @answer_waiting(:unsettled, now)  // Requests time out even when the scale is silent.
  for (caller, request) in requests { @handle(caller, request, now) }
}

fn Recorder.check_folder_if_due(edit self) {
  if @last_turn.monotonic - @folder_checked_at < folder_check_interval { return }

  @folder_checked_at = @last_turn.monotonic
  @store.check_in_place()
}

// The monotonic clock stops while the machine is suspended, so that only shows as a jump forward of
// the wall clock. Adding those jumps to the monotonic time makes a suspend a stall like any other.
fn Recorder.read_clocks(edit self) -> Instant {
  var now = Instant.now()
  now.monotonic += @suspended
  jump = now.jump_since(@last_turn)
  if jump > 0s {
    @suspended += jump
    now.monotonic += jump
  } else if jump < 0s {
    @note_setback(-jump)
    Log.line("the clock was set back by {-jump}")
  }

  @last_turn = now
  now
}

fn Recorder.note_setback(edit self, setback: Duration) {
  @yard.note_setback(setback)
  @save()
}

fn Recorder.take_reading(edit self, reading: Reading?, now: Instant) {
  proved require @is_saved()

  // The yard hears of each good reading and no other, and of whether it ends an outage.
  claim if succeeds and reading is some(read) and scale.is_good(read) { Yard.note_watched called }
  claim before Yard.note_watched(_, at, ends_outage, round_trip) {
    reading is some(read)
      and scale.is_good(read)
      and at == now.wall
      and ends_outage == (old @scale).is_silent(now.monotonic)
      and round_trip == old @round_trip
  }

  // The scale gets each line once, and a standing truck is judged by what that shows.
  claim if succeeds { Scale.observe.calls.size == 1 }
  claim before Scale.observe(_, line, at) { line == reading and at == now.monotonic }
  claim if succeeds and (old @yard.on_scale is not none or old @yard.just_left is not none) {
    Yard.watch called
  }

  claim before Yard.watch(_, sight) { Scale.observe returned sight }

  // The yard knows whether the zero is lost before anyone is answered.
  claim before Recorder.answer_waiting(running, sight, _) {
    Scale.observe returned sight
      and running.yard.has_lost_zero
        == (sight is :lost_zero or (old @yard.has_lost_zero and sight is not :empty | :long_empty))
  }

  // Only this reading's steady weight is recorded, and only once any outage has been counted.
  claim before Yard.weigh(_, _, _, steady, at, _) {
    Scale.observe returned :steady(steady) and Yard.note_watched called and at == now.wall
  }

  // A new Scale is silent until its first good reading, so a restart is an outage too.
  if reading is some(read) and scale.is_good(read) {
    was_silent = @scale.is_silent(now.monotonic)
    if was_silent { @stale_before = now.monotonic - scale.max_silence }
    @note_watched(now.wall, was_silent)
  }

  sight = @scale.observe(reading, now.monotonic)
  if sight is :light | :empty | :long_empty { @stale_before = now.monotonic }
  @watch(sight)
  @answer_waiting(sight, now)
}

fn Recorder.handle(edit self, caller: CallerId, request: Request, now: Instant) {
  proved require @is_saved()

  answer = match request {
    :weigh(truck, stage, asked_at) => {
      // One from before the clock was set back is of unknown age, so it mustn't pass for new.
      age = (now.wall - asked_at).abs()
      return @waiting.push(Waiting { caller, truck, stage, asked_at: now.monotonic - age })
    }
    :settle(visit, note) => @settle(visit, note)
    :approve(visit) => @approve(visit)
    :correct(change, is_preview) => if is_preview {
      @preview(change, now.wall)
    } else {
      @correct(change, now.wall)
    }
  }

  @answer(caller, answer)
}

fn Recorder.answer(edit self, caller: CallerId, answer: Answer) {
  // Nobody is answered while the yard has a change that isn't saved.
  proved require @is_saved()

  // Nor if the folder that it was saved in is no longer the yard's.
  claim before Callers.answer(_, _, _) { Store.check_in_place returned _ }

  @store.check_in_place()
  @callers.answer(caller, answer)
}

fn Recorder.save(edit self) {
  claim if succeeds { store.was_last_saved(@saved) and identical(@yard, @saved) }

  @store.commit(edit @yard)
  @saved = proof_only(@yard)
}

fn Recorder.settle(edit self, visit: Int, note: Str) -> Answer {
  claim if succeeds {
    (result is :done(_)) == (Yard.settle(_, visit, note, _) returned true)
  }

  if not @yard.settle(visit, note, Clock.now()) { return :refused(wording.not_listed(visit)) }

  @save()
  :done(wording.settled_text(visit))
}

fn Recorder.approve(edit self, visit: Int) -> Answer {
  claim if succeeds {
    (result is :done(_)) == (Yard.approve(_, visit) returned some(_))
  }

  ticket = @yard.approve(visit) else return :refused(wording.not_awaiting_approval(visit))
  @save()
  :done(wording.ticket_summary(ticket))
}

fn Recorder.correct(edit self, change: Change, now: Moment) -> Answer {
  claim if succeeds {
    (result is :done(_)) == (Yard.correct(_, change, now, old @round_trip) returned _)
  }

  corrected = @yard.correct(change, now, @round_trip) catch refusal {
    return :refused(wording.refusal_text(refusal))
  }

  @save()
  text = wording.corrected_text(corrected)
  Log.line(system.unquoted_line(text))
  :done(text)
}

fn Recorder.preview(self, change: Change, now: Moment) -> Answer {
  var draft = copy @yard
  corrected = draft.correct(change, now, @round_trip) catch refusal {
    return :refused(wording.refusal_text(refusal))
  }

  :done(wording.preview_text(corrected))
}

fn Recorder.answer_waiting(edit self, sight: Sight, now: Instant) {
  proved require @is_saved()

  for request in replace(edit @waiting, []) {
    if not @callers.is_connected(request.caller) { continue }

    if @answer_for(request, sight, now) is some(answer) {
      @answer(request.caller, answer)
    } else {
      @waiting.push(request)
    }
  }
}

// Returns none if the request should go on waiting.
fn Recorder.answer_for(edit self, request: Waiting, sight: Sight, now: Instant) -> Answer? {
  claim if old @yard.has_lost_zero { succeeds and result == :refused(wording.lost_zero) }

  // The yard would refuse too, but it's only asked once there's a steady weight. There may never be
  // one, and the driver needs to hear this at once, ahead of any other reason.
  if @yard.has_lost_zero { return :refused(wording.lost_zero) }

  waited = now.monotonic - request.asked_at
  if waited > control.patience { return :refused(wording.never_steady) }
  if waited > scale.max_silence and @scale.is_silent(now.monotonic) {
    return :refused(wording.silent_scale)
  }

  match sight {
    // If these waited, they would give the next truck's weight to this one.
    :light | :empty | :long_empty => :refused(wording.empty_scale)
    _ if request.asked_at < @stale_before => :refused(wording.stale_request)
    :steady(steady) => @weigh(request.truck, request.stage, steady, now.wall)
    :unsettled | :lost_zero => none
  }
}

fn Recorder.weigh(edit self, truck: Plate, stage: Stage, steady: Steady, now: Moment) -> Answer {
  // A weighing is saved before the driver is told.
  claim if succeeds {
    after Yard.weigh(_, _, _, _, _, _) returned :recorded(_) { Store.commit returned _ }
  }

  claim if succeeds {
    last Yard.weigh(_, truck, stage, _, _, old @round_trip) returned weighed
      and (result is :done(_)) == (weighed is :recorded(_) | :already_recorded(_))
  }

  match @yard.weigh(truck, stage, steady, now, @round_trip) {
    :recorded(receipt) => {
      @save()
      text = wording.receipt_text(receipt)
      Log.line(system.unquoted_line(text))
      :done(text)
    }
    :already_recorded(receipt) =>
      :done(wording.repeat_text(receipt, @yard.was_closed_by_hand(receipt)))
    :scale_not_cleared(last) => :refused(wording.not_cleared(last))
    // `answer_for` has refused this already. The yard does too, so that no caller can get round it.
    :lost_zero => :refused(wording.lost_zero)
  }
}

fn Recorder.note_watched(edit self, now: Moment, ends_outage: Bool) {
  if @yard.note_watched(now, ends_outage, @round_trip) { @save() }
}

fn Recorder.watch(edit self, sight: Sight) {
  if not @yard.could_learn_from(sight) { return }  // This only saves time in a flood of readings.

  watched = @yard.watch(sight)
  if watched.needs_save { @save() }
  for news in watched.news { Log.line(system.unquoted_line(wording.news_text(news))) }
}
