import ./readings { Reading }
import ./scale { Scale, Steady, Tolerance, Weight }

// Holds a weight on a real Scale, which is the only way to get a Steady.
pub fn steady(kg: Weight, follows_gap: Bool = false) -> Steady {
  var deck = Scale(Tolerance {}), now = Clock.monotonic()
  loop {
    now += 1s
    if deck.observe(Reading { kg }, now) is :steady(weight) and weight.follows_gap == follows_gap {
      return weight
    }
  }
}
