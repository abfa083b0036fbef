// A recorder that stalls, or is suspended, must still give each truck its own steady weight.
import tasks
import server/scenarios { HostProcess, move_clock }
import ./helpers { feed, hold, in_yard, lists, stand, start_recorder, start_yard }

with scenarios

test "a truck that pauses half on the scale isn't weighed there, even if the recorder stalls" {
  in_yard(() => {
    scale = start_recorder()
    driver = start_yard("arrive A dump")
    feed(scale, ["9000"], 400ms, interval: 100ms)
    scale.signal(:stop)
    feed(scale, ["9000"], 200ms, interval: 100ms)
    feed(scale, ["30000"], 1.6s, interval: 100ms)
    scale.signal(:cont)
    feed(scale, ["30000"], 3s, interval: 100ms)
    expect driver.stdout() == "Visit 1: A arrived to dump at 30,000 kg.\n"
  })
}

test "a flicker to zero doesn't clear the scale, even if the recorder stalls" {
  in_yard(() => {
    scale = start_recorder()
    first = stand(scale, 30_000, "arrive A dump")
    feed(scale, ["0"], 100ms, interval: 100ms)
    scale.signal(:stop)
    feed(scale, ["0"], 100ms, interval: 100ms)
    feed(scale, ["30000"], 1s, interval: 100ms)
    scale.signal(:cont)
    feed(scale, ["30000"], 100ms, interval: 100ms)
    expect stand(scale, 30_000, "arrive A dump").stdout == "Already recorded. {first.stdout}"
  })
}

test "a request that the recorder reads late doesn't get the next truck's weight" {
  in_yard(() => {
    scale = start_recorder()
    hold(scale, 30_000, 1s)
    scale.signal(:stop)
    driver = start_yard("arrive A dump")
    hold(scale, 30_000, 3s)
    hold(scale, 0, 3s)
    hold(scale, 20_000, 1s)
    scale.signal(:cont)
    hold(scale, 20_000, 3s)
    expect driver.stdout() == ""
    expect driver.stderr() == "yard: the truck may have moved since you asked, so ask again\n"
    expect stand(scale, 20_000, "arrive B dump").stdout.starts_with("Visit 1: B ")
  })
}

// While a machine is suspended, only its wall clock moves.
test "a truck that stands on the scale through a suspend is recorded once" {
  in_yard(() => {
    scale = start_recorder()
    first = stand(scale, 30_000, "arrive A dump")
    move_clock(10m)
    hold(scale, 0, 3s)  // The indicator starts up with zeros.
    expect stand(scale, 30_000, "arrive A dump").stdout == "Already recorded. {first.stdout}"
  })
}

test "a request from before a suspend doesn't get the weight of a truck from after it" {
  in_yard(() => {
    scale = start_recorder()
    driver = start_yard("arrive A dump")
    hold(scale, 30_000, 1s)
    move_clock(each(10s, 10m))
    hold(scale, 20_000, 3s)
    expect driver.stdout() == "" and driver.exit_code() == 1
    expect stand(scale, 20_000, "arrive B dump").stdout.starts_with("Visit 1: B ")
  })
}

type Tenths = Int where 0 <= it <= 9

// A truck edges onto the scale, and the recorder stalls from before each move until after it.
type Move { watched: Tenths, stall_before: Tenths, stall_after: Tenths }

type Moves = List<Move> where 1 <= it.size <= 5

test "whenever the recorder stalls, the weight that it records was really held" (moves: Moves) {
  in_yard(() => {
    scale = start_recorder("--steady-for 1s")
    driver = start_yard("arrive A dump")
    var kg = 5000, held = 0s, steady_weights = List<Int>()
    for move in moves {
      feed(scale, ["{kg}"], 100ms * (1 + move.watched), interval: 100ms)
      scale.signal(:stop)
      feed(scale, ["{kg}"], 100ms * move.stall_before, interval: 100ms)

      // From its first reading to its last, less the 0.35 s that the README allows
      held += 100ms * (move.watched + move.stall_before)
      if held >= 1s - 350ms { steady_weights.push(kg) }

      (kg, held) = (kg + 5000, 100ms * move.stall_after)
      feed(scale, ["{kg}"], held, interval: 100ms)
      scale.signal(:cont)
    }

    feed(scale, ["{kg}"], 1.5s, interval: 100ms)
    steady_weights.push(kg)
    expect steady_weights.any(weight => driver.stdout().ends_with(" {weight.with_commas()} kg.\n"))
  })
}

type HalfSeconds = Int where 0 <= it <= 16

// A's driver asks, stands for a while and drives off, and B drives on. The scale shows that for
// half a second, or is silent for five. The recorder may stall, from before the request or later.
type Swap { stands: HalfSeconds, is_silent: Bool, stall_start: HalfSeconds, stall: HalfSeconds }

test "whenever the recorder stalls, a truck gets its own weight or none" (swap: Swap) {
  in_yard(() => {
    scale = start_recorder()
    hold(scale, 30_000, 1s)
    lines = List.filled(1 + swap.stands, "30000\n")
      + (if swap.is_silent { List.filled(10, "") } else { List.filled(1, "0\n") })
      + List.filled(40, "20000\n")

    var driver: HostProcess? = none
    for i, line in lines {
      if i == swap.stall_start { scale.signal(:stop) }
      if i == swap.stall_start + swap.stall { scale.signal(:cont) }
      if i == 0 { driver = start_yard("arrive A dump") }
      scale.type_text(line)
      _ = tasks.sleep(500ms)
    }

    is_weighed = driver?.stdout() == "Visit 1: A arrived to dump at 30,000 kg.\n"
    expect is_weighed or driver?.exit_code() == 1
    expect lists().contains("Visit 1") == is_weighed
    if swap.stands >= 2 and (swap.stall == 0 or swap.stall_start > 2) { expect is_weighed }
  })
}
