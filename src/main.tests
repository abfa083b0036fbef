// These tests run the real main on a simulated machine, where a terminal plays the serial port.
import tasks
import server/scenarios {
  CommandResult, main_host, move_clock, power_loss, read_file, set_disk_fault, wait, write_file,
}
import ./scenes/helpers {
  cross, empty_lists, hold, in_yard, is_held, lists, needs_approval, on_disk, printed, refusal,
  run_correct, run_yard, stand, start_recorder, start_yard, ticket_file,
}
import ./scenes/old_yards { OldYard }
import ./scenes/shifts { Shift }

with scenarios

pub fn on_new_machine(scene: fn()) { scenarios.run(main, autostart: false, scene) }

test "a second recorder can't start until the first has stopped" {
  in_yard(() => {
    first = start_recorder()
    expect run_yard("run --scale /dev/tty") == refusal("another recorder is using yard")

    first.signal(:term)
    expect first.wait_for_exit(1s) == 143
    expect start_recorder().stderr().contains("reading the scale")
  })
}

test "the recorder waits for a scale that's missing, and says so once" {
  in_yard(() => {
    process = start_yard("run --scale unplugged")
    expect process.wait_for_exit(10s) is none
    expect process.stderr().count("waiting for unplugged") == 1
  })
}

test "the recorder goes by the tolerances and the longest stay that it's given" {
  in_yard(() => {
    scale = start_recorder("--wobble 200 --steady-for 6s --max-stay 1m")
    driver = start_yard("arrive A dump")
    for second in 0..8 {
      expect driver.stdout().is_empty() == (second <= 6)
      hold(scale, 30_000 + second % 2 * 100, 1s)
    }

    hold(scale, 0, 60s)
    expect cross(scale, 12_000, "depart A").stdout.ends_with("not weighed on arrival.\n")
  })
}

test "a yard that was saved with no record of its outages opens, and assumes the worst of them" {
  in_yard(() => {
    stay = each(25m, 35m)
    saved = old_yards.first_release("dump", [stay], number: 2)
    old_yards.write(OldYard { ..saved, last_watched: Clock.now(), next_ticket: 2 })

    scale = start_recorder()
    answer = cross(scale, 12_000, "depart A").stdout
    expect answer.starts_with("Visit 2: A departed") and is_held(answer) == (stay > 30m)

    ticket = if is_held(answer) { run_yard("approve 2").stdout } else { answer }
    expect ticket.ends_with("Ticket 2: 18,000 kg of rubble.\n")
    expect cross(scale, 25_000, "arrive B dump").stdout.starts_with("Visit 3: B ")
  })
}

test "a yard from the release that forgot a weighing at the first empty scale opens whole" {
  in_yard(() => {
    old_yards.write(old_yards.forgetful_release())
    scale = start_recorder()
    hold(scale, 0, each(0s, 6s))
    expect cross(scale, 30_000, "arrive A dump") == printed(
      "Already recorded. Visit 2: A arrived to dump at 30,000 kg. "
        + "The attendant has closed this visit."
    )
    expect cross(scale, 25_000, "depart B")
      == printed("Visit 1: B departed at 25,000 kg. Ticket 1: 15,000 kg of stone.")
  })
}

test "an earlier release's visit is corrected and ticketed, but joining two needs approval" {
  in_yard(() => {
    old_yards.write(old_yards.before_corrections())
    scale = start_recorder()
    expect run_correct("2 --job collect")
      == printed("Visit 2: C corrected. Ticket 1: 15,000 kg of stone.")
    expect run_correct("1 3 --truck C") == refusal("C was weighed in between, on another visit")
    expect run_correct("3 1 --truck A") == needs_approval("A", "18,000")
    expect stand(scale, 12_000, "depart A") == printed(
      "Already recorded. Visit 3: B departed at 12,000 kg. The attendant has corrected this visit."
    )
  })
}

test "an earlier release's arrival comes before a new departure, whatever the clock says" {
  in_yard(() => {
    old_yards.write(old_yards.before_corrections())
    scale = start_recorder()
    move_clock(each(0s, -2h))
    hold(scale, 0, 1s)
    _ = cross(scale, 11_000, "depart D")
    expect run_correct("1 4 --truck A") == needs_approval("A", "19,000")
  })
}

test "a correction holds a first release's visit that had time for a round trip" {
  in_yard(() => {
    stay = each(30m, 31m)
    old_yards.write(old_yards.before_corrections(stay, is_first_release: true))
    _ = start_recorder()
    expect run_correct("2 --job collect").stdout
      .ends_with(if stay > 30m { "may be two trips.\n" } else { "Ticket 1: 15,000 kg of stone.\n" })
  })
}

// An earlier release settled A's visit and left no trace of it, so its plate isn't refused.
test "a settled visit's repeat says that it's closed, even once another visit has its plate" {
  in_yard(() => {
    old_yards.write(old_yards.forgetful_release())
    scale = start_recorder()
    expect run_correct("1 --truck A") == printed("Visit 1: B corrected to A. Still in the yard.")
    expect cross(scale, 30_000, "arrive A dump") == printed(
      "Already recorded. Visit 2: A arrived to dump at 30,000 kg. "
        + "The attendant has closed this visit."
    )
    expect cross(scale, 25_000, "depart A")
      == printed("Visit 1: A departed at 25,000 kg. Ticket 1: 15,000 kg of stone.")
  })
}

// Each name below the folder, with its identity and any contents. It's none if there's no folder.
fn snapshot(folder: Path) -> List<(Text, Int, Text?)>? {
  entries = try main_host().run_function(() => {
    (if io.exists(folder) { io.walk(folder, _ => true) } else { none }) catch e { panic("{e}") }
  })

  entries.map(entry => (entry.name, entry.stat.inode, read_file("{folder.display()}/{entry.name}")))
}

test "init makes an empty yard once, in a folder that's missing or empty" {
  on_new_machine(() => {
    if each(false, true) { on_disk(() => io.make_folders("yard")) }
    expect run_yard("init") == printed("Made a new yard in yard.")
    power_loss()
    expect lists() == empty_lists
    expect run_yard("init") == refusal("there's already a yard in yard")

    scale = start_recorder()
    expect cross(scale, 30_000, "arrive A dump").stdout.starts_with("Visit 1: A ")
    expect run_yard("init") == refusal("there's already a yard in yard")
    expect cross(scale, 12_000, "depart A").stdout.ends_with("Ticket 1: 18,000 kg of rubble.\n")
  })
}

test "init leaves a folder as it is if it has a yard.json, a ticket or a settlement" {
  (file, reason) = each(
    ("yard.json", "there's already a yard in yard"),
    ("tickets/000002.txt", "there are already tickets or settlements in yard"),
    ("settled/visit-000003.txt", "there are already tickets or settlements in yard"),
  )

  on_new_machine(() => {
    write_file("yard/{file}", "")
    before = snapshot("yard")
    expect run_yard("init") == refusal(reason)
    expect snapshot("yard") == before
  })
}

test "init makes no yard under a running recorder whose yard.json has been deleted" {
  in_yard(() => {
    _ = start_recorder()
    on_disk(() => io.remove("yard/yard.json"))
    expect run_yard("init") == refusal("another recorder is using yard")
    expect read_file("yard/yard.json") is none
  })
}

test "of several inits at once, one makes the yard" {
  on_new_machine(() => {
    answers = simulate(only: [], () => tasks.map([1, 2, 3], _ => run_yard("init")))
    expect answers.map(answer => answer.exit_code).sorted() == [0, 1, 1]
    expect lists() == empty_lists
  })
}

test "whatever fails during init, there's a whole yard or it can be given again" {
  on_new_machine(() => {
    answer = simulate(() => run_yard("init"))
    power_loss()
    if lists() != empty_lists {
      expect answer.exit_code != 0 and run_yard("init").exit_code == 0
    }

    expect lists() == empty_lists
  })
}

fn run_recorder_briefly() -> CommandResult {
  recorder = start_recorder()
  exit_code = recorder.exit_code() else 0
  CommandResult { exit_code, stdout: recorder.stdout(), stderr: recorder.stderr() }
}

test "a recorder whose folder is missing or empty doesn't start, and carries on once it's back" {
  in_yard(() => {
    scale = start_recorder()
    _ = cross(scale, 30_000, "arrive A dump")
    _ = cross(scale, 12_000, "depart A")
    _ = cross(scale, 20_000, "arrive B dump")
    scale.signal(:kill)
    on_disk(() => io.rename("yard", "away"))
    expect run_recorder_briefly() == refusal("there's no yard in yard")
    expect snapshot("yard") is none

    on_disk(() => io.make_folders("yard"))
    expect run_recorder_briefly() == refusal("there's no yard in yard")
    expect snapshot("yard")?.is_empty() == true

    on_disk(() => io.rename("away", "yard"))
    expect cross(start_recorder(), 9000, "depart B")
      == printed("Visit 2: B departed at 9,000 kg. Ticket 2: 11,000 kg of rubble.")
  })
}

test "neither init nor run touches a folder that has lost its yard.json" {
  in_yard(() => {
    scale = start_recorder()
    _ = cross(scale, 30_000, "arrive A dump")
    _ = cross(scale, 12_000, "depart A")
    scale.signal(:kill)
    on_disk(() => io.remove("yard/yard.json"))
    before = snapshot("yard")
    expect run_yard("init").exit_code == 1
    expect run_recorder_briefly() == refusal("yard.json is missing or older than ticket 1")
    expect snapshot("yard") == before
  })
}

const folder_is_gone = "yard: the yard's folder has been moved, removed or replaced\n"

test "a recorder whose folder is replaced stops, and the next one's weighings are kept" {
  in_yard(() => {
    first = start_recorder()
    _ = cross(first, 30_000, "arrive A dump")
    on_disk(() => {
      io.rename("yard", "old")
      io.make_folders("yard")
      io.copy_file("old/yard.json", "yard/yard.json")
    })

    second = start_recorder()
    expect cross(second, 20_000, "arrive B dump").stdout.starts_with("Visit 2: B ")
    expect cross(second, 25_000, "arrive C dump").stdout.starts_with("Visit 3: C ")
    for _ in 0..70 {
      _ = tasks.all(() => hold(first, 0, 1s), () => hold(second, 0, 1s))
      expect lists().starts_with("Trucks still in the yard: 3\n")
    }

    expect first.exit_code() == 1 and first.stderr().ends_with(folder_is_gone)
    second.signal(:kill)
    expect cross(start_recorder(), 9000, "depart B")
      == printed("Visit 2: B departed at 9,000 kg. Ticket 1: 11,000 kg of rubble.")
  })
}

type Fate = moved | removed | replaced_by_backup | replaced_by_empty_folder
type Instants = Int where 0 <= it <= 39

// Each of these but the first has the recorder save, and some write a ticket or a settlement too.
table Errand | command: Str                   | kg: Int {
  idle       | "list"                         | 0
  arrival    | "arrive B dump"                | 12_000
  departure  | "depart A"                     | 12_000
  settlement | "settle 1 paid"                | 12_000
  correction | "correct 1 --truck B --note n" | 12_000
  lost_zero  | "list"                         | -9000
}

// This takes no time, however slow the disk is.
fn Fate.befall(self) {
  on_disk(() => {
    io.rename("yard", "old", durable: false)
    match self {
      :moved => {}
      :removed => io.remove_tree("old", durable: false)
      :replaced_by_backup => io.rename("backup", "yard", durable: false)
      :replaced_by_empty_folder => io.make_folders("yard", durable: false)
    }
  })
}

test "whenever its folder goes, a recorder confirms no more, leaves that path alone and stops" (
  fate: Fate,
  errand: Errand,
  instant: Instants,
) {
  in_yard(() => {
    scale = start_recorder()
    _ = cross(scale, 30_000, "arrive A dump")
    write_file("backup/yard.json", read_file("yard/yard.json") else panic("there's no yard"))
    if errand.kg > 0 { hold(scale, errand.kg, 3s) }

    // The folder may go during any sync of the errand's saves, or before or after them.
    set_disk_fault(:slow(200ms), optional: true)
    caller = start_yard(errand.command)
    tasks.cancel_when(
      () => {
        _ = tasks.sleep(25ms + 50ms * instant)
        told = caller.stdout()
        fate.befall()
        before = snapshot("yard")

        _ = tasks.sleep(5s)
        expect snapshot("yard") == before
        expect caller.stdout() == told
        expect scale.exit_code() == 1 and scale.stderr().ends_with(folder_is_gone)
      },
      () => hold(scale, errand.kg, 1h),
    )
  })
}

const both_loads = "Ticket 1: 18,000 kg of rubble and 16,000 kg of stone."

test "a first release's visit that had time for a round trip gets no automatic ticket" {
  on_new_machine(() => {
    old_yards.write(old_yards.first_release("both", [130s, 5s]))
    expect cross(start_recorder("--round-trip 2m"), 28_000, "depart A") == printed(
      "Visit 1: A departed at 28,000 kg. "
        + "No ticket, see the attendant: may have left and come back during an outage."
    )
    expect run_yard("approve 1") == printed(both_loads)
  })
}

test "nor does a correction ticket that visit, though it departs after the upgrade" {
  on_new_machine(() => {
    old_yards.write(old_yards.first_release("dump", [130s, 5s]))
    expect cross(start_recorder("--round-trip 2m"), 28_000, "depart A").stdout
      .ends_with("weighed more often than its job needs.\n")
    expect run_correct("1 --job both") == printed(
      "Visit 1: A corrected to 18,000 kg of rubble and 16,000 kg of stone. "
        + "Needs approval: may be two trips."
    )
    expect run_yard("approve 1") == printed(both_loads)
  })
}

test "a first release's visit is ticketed if it was quick, or was watched after the upgrade" {
  on_new_machine(() => {
    is_reweighed_before = each(true, false)
    if is_reweighed_before {
      old_yards.write(old_yards.first_release("both", [15s, 5s]))
    } else {
      old_yards.write(old_yards.first_release("both", [5s]))
    }

    var shift = Shift("--round-trip 2m")
    if not is_reweighed_before { _ = shift.cross_at(125s, 12_000, "reweigh A") }
    if each(false, true) { shift.interrupt(:power_cut, 0s, 0s) }
    expect cross(shift.recorder, 28_000, "depart A")
      == printed("Visit 1: A departed at 28,000 kg. {both_loads}")
  })
}

// The time from a first release's arrival to its middle weighing. The clock may have gone back.
table Apart       | time: Duration {
  quick           | 10s
  round_trip      | 2m
  just_over       | 2m + 1ms
  hour            | 1h
  round_trip_back | -2m
  just_over_back  | -2m - 1ms
}

// What may come between the upgrade and the departure. Together they're far short of a round trip.
type Aftermath = idle | power_cut | killed | set_back | new_plate

type Aftermaths = List<Aftermath> where it.size <= 5

test "whatever follows an upgrade, only approval tickets weighings over a round trip apart" (
  apart: Apart,
  is_job_right: Bool,
  aftermaths: Aftermaths,
) {
  on_new_machine(() => {
    old_yards.write(old_yards.first_release(if is_job_right { "both" } else { "dump" }, [
      5s + apart.time,
      5s,
    ]))
    var shift = Shift("--round-trip 2m"), truck = "A"
    for aftermath in aftermaths {
      match aftermath {
        :idle => hold(shift.recorder, 0, 6s)
        :power_cut => shift.interrupt(:power_cut, 0s, 0s)
        :killed => shift.interrupt(:killed, 0s, 0s)
        :set_back => {
          move_clock(-10m)
          shift.began -= 10m
          wait(1s)
        }
        :new_plate => {
          truck += "A"
          expect run_correct("1 --truck {truck}").exit_code == 0
        }
      }
    }

    var answer = cross(shift.recorder, 28_000, "depart {truck}")
    if not is_job_right { answer = run_correct("1 --job both") }

    is_in_doubt = apart.time.abs() > 2m
    expect (ticket_file(1) is none) == is_in_doubt
    if is_in_doubt { answer = run_yard("approve 1") }
    expect answer.stdout.ends_with("{both_loads}\n")
  })
}

test "whatever fails as a first release's yard is opened, its doubtful visit is held" {
  on_new_machine(() => {
    old_yards.write(old_yards.first_release("both", [130s, 5s]))
    simulate(() => hold(start_recorder("--round-trip 2m"), 0, 1s))
    power_loss()
    expect is_held(cross(start_recorder("--round-trip 2m"), 28_000, "depart A").stdout)
  })
}
