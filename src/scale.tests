// A scale that's read ten times a second.
type Rig { scale: Scale = Scale(Tolerance {}), now: MonotonicTime }

fn Rig.new() -> Rig { Rig { now: Clock.monotonic() } }

fn Rig.send(edit self, reading: Reading?) -> Sight {
  @now += 100ms
  @scale.observe(reading, @now)
}

// Sends the weights that many times over, and returns what the last reading showed.
fn Rig.repeat(edit self, times: Int, weights: [Kilograms]) -> Sight {
  var sight = Sight.unsettled
  for _ in 0..times {
    for kg in weights { sight = @send(Reading { kg }) }
  }

  sight
}

test "a wobbling weight is steady after two seconds, and its median is taken" {
  var rig = Rig()
  expect rig.repeat(5, [30_000, 30_020, 30_000, 29_980]) is :unsettled
  expect rig.repeat(1, [30_020]) is :steady(steady) and steady.kg == 30_000
}

test "a truck that's rocking or creeping is never steady" {
  var rig = Rig()
  for i in 0..100 { expect rig.repeat(1, [30_000 + i % 2 * 41]) is :unsettled }
  for i in 0..100 { expect rig.repeat(1, [20_000 + i * 3]) is :unsettled }
}

test "a jolt, a bad line or the indicator's motion flag starts the wait again" {
  var rig = Rig()
  expect rig.repeat(21, [30_000]) is :steady(_)
  upsets: [Reading?] = [Reading { kg: 30_500 }, none, Reading { kg: 30_000, is_moving: true }]
  expect rig.send(each(upsets)) is :unsettled
  expect rig.repeat(20, [30_000]) is :unsettled
  expect rig.repeat(1, [30_000]) is :steady(steady) and not steady.follows_gap
}

test "silence doesn't count as standing still" {
  var rig = Rig()
  expect rig.repeat(21, [30_000]) is :steady(_)
  rig.now += 3s
  expect rig.scale.is_silent(rig.now)
  expect rig.repeat(20, [30_000]) is :unsettled
  expect rig.repeat(1, [30_000]) is :steady(first) and first.follows_gap
  expect rig.repeat(1, [30_000]) is :steady(second) and not second.follows_gap
}

test "the scale is empty after five seconds at first, and then after one" {
  var rig = Rig()
  expect rig.repeat(50, [0]) is :light
  expect rig.repeat(1, [0]) is :empty
  expect rig.repeat(1, [400]) is :unsettled
  expect rig.repeat(5, [399, -399]) is :light
  expect rig.repeat(1, [80]) is :empty
}

test "the scale is long empty after 30 seconds, counted from its first light reading" {
  var rig = Rig()
  expect rig.repeat(300, [0]) is :empty
  expect rig.repeat(1, [0]) is :long_empty
}

test "a scale that reads far below zero isn't empty, and has lost its zero after a second" {
  var rig = Rig()
  expect rig.repeat(10, [-12_000]) is :unsettled
  expect rig.repeat(1, [-400]) is :lost_zero
  expect rig.repeat(100, [-12_000]) is :lost_zero
}

test "readings far below zero count towards a silence" {
  var rig = Rig()
  expect rig.repeat(51, [0]) is :empty
  expect rig.repeat(21, [-12_000]) is :lost_zero and rig.scale.is_silent(rig.now)
  expect rig.repeat(50, [0]) is :light
  expect rig.repeat(1, [0]) is :empty
}

type Offset = Int where 0 <= it <= 60
type Count = Int where 1 <= it <= 30

test "a steady weight is the median, and agrees with the last two seconds" (
  stretches: List<(Offset, Count)>,
) {
  var rig = Rig(), sent = List<Int>()
  for (offset, count) in stretches {
    for _ in 0..count {
      sent.push(20_000 + offset)
      if rig.repeat(1, [20_000 + offset]) is :steady(steady) {
        expect sent.size >= 21 and sent.last_items(21).all(kg => (kg - steady.kg).abs() <= 40)
        expect steady.kg == sent.last_items(5).sorted()[2]
      }
    }
  }
}
