fn visit(steps: [(Stage, Weight)]) -> Visit {
  weighings = steps.map(((stage, kg)) => Weighing { stage, kg, at: Moment.epoch() })
  Visit { number: 1, truck: "AB12", weighings }
}

test "a visit with one job has one load" {
  expect visit([(:arrival(:dump), 30_000), (:departure, 12_020)]).loads()
    == [Load { cargo: :rubble, kg: 17_980 }]
  expect visit([(:arrival(:collect), 12_020), (:departure, 30_000)]).loads()
    == [Load { cargo: :stone, kg: 17_980 }]
}

test "the middle weighing serves both loads" {
  expect visit([(:arrival(:both), 30_000), (:between, 12_000), (:departure, 30_000)]).loads()
    == [Load { cargo: :rubble, kg: 18_000 }, Load { cargo: :stone, kg: 18_000 }]
}

test "the weighing that's missing is named" {
  expect visit([(:departure, 12_000)]).loads() fails :no_arrival
  expect visit([(:between, 12_000), (:departure, 28_000)]).loads() fails :no_arrival
  expect visit([(:arrival(:dump), 30_000)]).loads() fails :no_departure
  expect visit([(:arrival(:both), 30_000), (:between, 12_000)]).loads() fails :no_departure
  expect visit([(:arrival(:both), 30_000), (:departure, 28_000)]).loads() fails :no_middle_weighing
}

test "weighings that don't fit the job give no loads" {
  expect visit([(:arrival(:dump), 30_000), (:between, 12_000), (:departure, 28_000)])
    .loads() fails :extra_weighing
  expect visit([(:arrival(:dump), 12_000), (:departure, 30_000)]).loads() fails :no_load(:rubble)
  expect visit([(:arrival(:collect), 12_000), (:departure, 12_000)]).loads() fails :no_load(:stone)
}

test "a visit is overdue once the clock is too far from its start, either way" {
  open = visit([(:arrival(:dump), 30_000)])
  direction = each(1, -1)
  expect not open.is_overdue(Moment.epoch() + 4h * direction, 4h)
  expect open.is_overdue(Moment.epoch() + (4h + 1ms) * direction, 4h)
}
