// Proofs that the harms which the recorder exists to prevent can't happen, however long the story.
// Nothing calls these functions. Each plays a story on the real scale and yard, for any inputs.
import ./readings { Reading }
import ./scale { Scale, Tolerance }
import ./visits { Plate, Stage }
import ./yard { Yard }

// A line from the indicator, and a request that's waiting as it arrives.
pub data Line { reading: Reading?, heard: MonotonicTime, truck: Plate, stage: Stage, at: Moment }

// The recorder restarts with a truck on the scale. The indicator sends zeros for under five
// seconds, and then about that truck's weight, with any noise and silences. Whatever is asked, and
// by whom, nothing is recorded.
pub fn stand_through_restart(
  edit state: Yard,
  kg: Int,
  tolerance: Tolerance,
  started: MonotonicTime,
  zeros: [MonotonicTime],
  lines: [Line],
) {
  proved require state.on_scale is some(standing)
    and standing.receipt.weighing.kg == kg
    and not standing.may_have_left
  proved require every heard in zeros { started <= heard and heard - started < 5s }
  proved require every line in lines {
    if line.reading is some(read) {
      read.kg >= 400 and (read.kg - kg).abs() <= 400 - tolerance.wobble
    }
  }

  claim identical(state, old state)

  var deck = Scale(tolerance)
  for heard in zeros {
    invariant identical(state, old state)
    invariant deck.follows_gap and if deck.light_since is some(since) { started <= since }

    state.watch(deck.observe(Reading { kg: 0 }, heard))
  }

  for line in lines {
    invariant identical(state, old state)

    sight = deck.observe(line.reading, line.heard)
    state.watch(sight)
    if sight is :steady(steady) { _ = state.weigh(line.truck, line.stage, steady, line.at) }
  }
}
