// Making a yard's folder, and what happens if it goes missing or is replaced.
import io
import tasks
import server/scenarios {
  CommandResult, main_host, power_loss, read_file, run_command, set_disk_fault, write_file,
}
import ../main { on_new_machine }
import ./helpers {
  cross, empty_lists, hold, in_yard, lists, on_disk, printed, refusal, run_yard, start_recorder,
  start_yard,
}

with scenarios

// Each name below the folder, with its identity and any contents. It's none if there's no folder.
fn snapshot(folder: Path) -> List<(Text, Int, Text?)>? {
  entries = try main_host().run_function(() => {
    (if io.exists(folder) { io.walk(folder, _ => true) } else { none }) catch e { panic("{e}") }
  })

  entries.map(entry => (entry.name, entry.stat.inode, read_file("{folder.display()}/{entry.name}")))
}

fn run_recorder_briefly() -> CommandResult {
  recorder = start_recorder()
  exit_code = recorder.exit_code() else 0
  CommandResult { exit_code, stdout: recorder.stdout(), stderr: recorder.stderr() }
}

const folder_is_gone = "yard: the yard's folder has been moved, removed or replaced\n"

test "init makes an empty yard once, in a folder that's missing or empty" {
  on_new_machine(() => {
    if each(false, true) { on_disk(() => io.make_folders("yard")) }
    expect run_yard("init") == printed("Made a new yard in yard.")
    power_loss()
    expect lists() == empty_lists
    expect run_yard("init") == refusal("there's already a yard in yard")

    scale = start_recorder()
    expect cross(scale, 30_000, "arrive A dump").stdout.starts_with("Visit 1: A ")
    expect run_yard("init") == refusal("there's already a yard in yard")
    expect cross(scale, 12_000, "depart A").stdout.ends_with("Ticket 1: 18,000 kg of rubble.\n")
  })
}

test "init makes the folders above its own" {
  on_new_machine(() => {
    expect run_command("-f a/b/y init") == printed("Made a new yard in a/b/y.")
    expect run_command("-f a/b/y list") == CommandResult { stdout: empty_lists }
  })
}

test "init makes a yard beside a file that isn't a ticket, and leaves that as it was" {
  on_new_machine(() => {
    write_file("yard/tickets/notes.txt", "buy ink")
    before = snapshot("yard/tickets")
    expect run_yard("init") == printed("Made a new yard in yard.")
    expect lists() == empty_lists and snapshot("yard/tickets") == before
  })
}

test "init leaves a folder as it is if it has a yard.json, a ticket or a settlement" {
  (file, reason) = each(
    ("yard.json", "there's already a yard in yard"),
    ("tickets/000002.txt", "there are already tickets or settlements in yard"),
    ("settled/visit-000003.txt", "there are already tickets or settlements in yard"),
  )

  on_new_machine(() => {
    write_file("yard/{file}", "")
    before = snapshot("yard")
    expect run_yard("init") == refusal(reason)
    expect snapshot("yard") == before
  })
}

test "init makes no yard under a running recorder whose yard.json has been deleted" {
  in_yard(() => {
    _ = start_recorder()
    on_disk(() => io.remove("yard/yard.json"))
    expect run_yard("init") == refusal("another recorder is using yard")
    expect read_file("yard/yard.json") is none
  })
}

test "of several inits at once, one makes the yard" {
  on_new_machine(() => {
    answers = simulate(only: [], () => tasks.map([1, 2, 3], _ => run_yard("init")))
    expect answers.map(answer => answer.exit_code).sorted() == [0, 1, 1]
    expect lists() == empty_lists
  })
}

test "whatever fails during init, there's a whole yard or it can be given again" {
  on_new_machine(() => {
    answer = simulate(() => run_yard("init"))
    power_loss()
    if lists() != empty_lists {
      expect answer.exit_code != 0 and run_yard("init").exit_code == 0
    }

    expect lists() == empty_lists
  })
}

test "a recorder whose folder is missing or empty doesn't start, and carries on once it's back" {
  in_yard(() => {
    scale = start_recorder()
    _ = cross(scale, 30_000, "arrive A dump")
    _ = cross(scale, 12_000, "depart A")
    _ = cross(scale, 20_000, "arrive B dump")
    scale.signal(:kill)
    on_disk(() => io.rename("yard", "away"))
    expect run_recorder_briefly() == refusal("there's no yard in yard")
    expect snapshot("yard") is none

    on_disk(() => io.make_folders("yard"))
    expect run_recorder_briefly() == refusal("there's no yard in yard")
    expect snapshot("yard")?.is_empty() == true

    on_disk(() => io.rename("away", "yard"))
    expect cross(start_recorder(), 9000, "depart B")
      == printed("Visit 2: B departed at 9,000 kg. Ticket 2: 11,000 kg of rubble.")
  })
}

test "neither init nor run touches a folder that has lost its yard.json" {
  in_yard(() => {
    scale = start_recorder()
    _ = cross(scale, 30_000, "arrive A dump")
    _ = cross(scale, 12_000, "depart A")
    scale.signal(:kill)
    on_disk(() => io.remove("yard/yard.json"))
    before = snapshot("yard")
    expect run_yard("init").exit_code == 1
    expect run_recorder_briefly() == refusal("yard.json is missing or older than ticket 1")
    expect snapshot("yard") == before
  })
}

test "a recorder whose folder is replaced stops, and the next one's weighings are kept" {
  in_yard(() => {
    first = start_recorder()
    _ = cross(first, 30_000, "arrive A dump")
    on_disk(() => {
      io.rename("yard", "old")
      io.make_folders("yard")
      io.copy_file("old/yard.json", "yard/yard.json")
    })

    second = start_recorder()
    expect cross(second, 20_000, "arrive B dump").stdout.starts_with("Visit 2: B ")
    expect cross(second, 25_000, "arrive C dump").stdout.starts_with("Visit 3: C ")
    for _ in 0..70 {
      _ = tasks.all(() => hold(first, 0, 1s), () => hold(second, 0, 1s))
      expect lists().starts_with("Trucks still in the yard: 3\n")
    }

    expect first.exit_code() == 1 and first.stderr().ends_with(folder_is_gone)
    second.signal(:kill)
    expect cross(start_recorder(), 9000, "depart B")
      == printed("Visit 2: B departed at 9,000 kg. Ticket 1: 11,000 kg of rubble.")
  })
}

type Fate = moved | removed | replaced_by_backup | replaced_by_empty_folder

// This takes no time, however slow the disk is.
fn Fate.befall(self) {
  on_disk(() => {
    io.rename("yard", "old", durable: false)
    match self {
      :moved => {}
      :removed => io.remove_tree("old", durable: false)
      :replaced_by_backup => io.rename("backup", "yard", durable: false)
      :replaced_by_empty_folder => io.make_folders("yard", durable: false)
    }
  })
}

type Instants = Int where 0 <= it <= 39

// Each of these but the first has the recorder save, and some write a ticket or a settlement too.
table Errand | command: Str                   | kg: Int {
  idle       | "list"                         | 0
  arrival    | "arrive B dump"                | 12_000
  departure  | "depart A"                     | 12_000
  settlement | "settle 1 paid"                | 12_000
  correction | "correct 1 --truck B --note n" | 12_000
  lost_zero  | "list"                         | -9000
}

test "whenever its folder goes, a recorder confirms no more, leaves that path alone and stops" (
  fate: Fate,
  errand: Errand,
  instant: Instants,
) {
  in_yard(() => {
    scale = start_recorder()
    _ = cross(scale, 30_000, "arrive A dump")
    write_file("backup/yard.json", read_file("yard/yard.json") else panic("there's no yard"))
    if errand.kg > 0 { hold(scale, errand.kg, 3s) }

    // The folder may go during any sync of the errand's saves, or before or after them.
    set_disk_fault(:slow(200ms), optional: true)
    caller = start_yard(errand.command)
    tasks.cancel_when(
      () => {
        _ = tasks.sleep(25ms + 50ms * instant)
        told = caller.stdout()
        fate.befall()
        before = snapshot("yard")

        _ = tasks.sleep(5s)
        expect snapshot("yard") == before
        expect caller.stdout() == told
        expect scale.exit_code() == 1 and scale.stderr().ends_with(folder_is_gone)
      },
      () => hold(scale, errand.kg, 1h),
    )
  })
}
