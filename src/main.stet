// The command line. `yard run` is the recorder, and the other commands talk to it.
import cli
import io
import sockets
import system
import zone
import ./control
import ./corrections { Change, VisitNumbers }
import ./indicator { Baud, Indicator }
import ./recorder
import ./scale { Tolerance, Wobble }
import ./store { Store }
import ./visits { Job, Plate, Stage }
import ./wording
import ./yard

// Weighs trucks in and out of a yard, and keeps their visits through power cuts.
data Options {
  folder: cli.File,  // where the yard list and the tickets are kept
  command: Command,
}

type Command =
  | init  // make an empty yard, and its folder if needed
  | run(Run)  // read the scale, and record until stopped
  | arrive(truck: TypedPlate, job: Job)  // weigh a truck in, to dump, collect or both
  | reweigh(truck: TypedPlate)  // weigh a truck between dumping and loading
  | depart(truck: TypedPlate)  // weigh a truck out, and issue its ticket
  | list  // show the trucks inside, and the visits for the attendant
  | settle(visit: Int, note: Note)  // close a visit by hand, with no ticket
  | approve(visit: Int)  // ticket a complete visit that was held in doubt
  | correct(visit: VisitNumbers, Correct)  // fix a plate, or make one finished visit of several

const usual_stay = 4h

data Run {
  scale: cli.File,              // the indicator's serial port, or a named pipe
  baud: Baud = 9600,            // the serial port's speed
  wobble: Wobble = 40,          // how far apart a steady weight's readings may be
  steady_for: SettleTime = 2s,  // how long they have to stay that close
  max_stay: Stay = usual_stay,  // a longer visit goes to the attendant
  round_trip: RoundTrip = 30m,  // the quickest that a truck can leave and come back
}

data Correct {
  note: Note,          // why, for the ticket
  truck: TypedPlate?,  // the right plate
  job: Job?,           // the right job
  preview: Bool,       // give the answer, but change nothing
}

type SettleTime = Duration where 1s <= it <= control.patience / 2, "must be from 1s to 10s"
type Stay = Duration where it >= 1s, "must be at least 1s"

type RoundTrip = Duration where it >= yard.heartbeat * 2, "must be at least 2m"
type Note = Text where not it.is_blank(), "can't be blank"

type TypedPlate = Text
  where Plate.of(it.upper_ascii()) is not none, "must be 1 to 32 letters, digits or hyphens"

Options is cli.Cli { folder as "-f --folder FOLDER", command as "COMMAND" }
Run is cli.Cli { scale as "--scale DEVICE", wobble as "--wobble KG" }

Correct is cli.Cli {
  note as "--note NOTE", truck as "--truck PLATE", job as "--job JOB"
}

fn init(folder: Path) -> u8 {
  store.init(folder, usual_stay)
  Console.print("Made a new yard in {folder.display()}.")
  0
}

fn record(folder: Path, options: Run) -> u8 {
  // This comes first, since a slow clock could catch up or be put right during a wait for the disk.
  start = recorder.Instant.now()
  (_, received) = sockets.until_signal([:int, :term, :hup], 10s, () => {
    recorder.run(
      start,
      Store.open(folder, zone.local(system.time_zone())),
      control.Callers.listen(folder),
      Indicator(options.scale.path(), options.baud),
      recorder.Settings {
        tolerance: Tolerance { wobble: options.wobble, settle_time: options.steady_for },
        max_stay: options.max_stay,
        round_trip: options.round_trip,
      },
    )
  })

  if received is some(signal) { Signals.exit_with_signal(signal) }
  0
}

fn ask(folder: Path, request: control.Request) -> u8 {
  match control.ask(folder, request) {
    :done(message) => Console.print(message)
    :refused(reason) => return report(reason)
  }

  0
}

fn weigh(folder: Path, truck: TypedPlate, stage: Stage) -> u8 {
  ask(folder, :weigh(truck.upper_ascii(), stage, Clock.now()))
}

fn correct(folder: Path, visits: VisitNumbers, options: Correct) -> u8 {
  truck: Plate? = if options.truck is some(typed) { typed.upper_ascii() } else { none }
  change = Change { visits, note: options.note, truck, job: options.job }
  ask(folder, :correct(change, options.preview))
}

// This reads the folder, so it works while the recorder is down.
fn list(folder: Path) -> u8 {
  state = store.load(folder)
  Console.print(wording.yard_list(state, Clock.now(), zone.local(system.time_zone())).trim_end())
  0
}

fn report(message: Str) -> u8 { io.report(1, "yard: {system.unquoted_line(message)}") }

fn obey(folder: Path, command: Command) -> u8 {
  match command {
    :init => init(folder)
    :run(options) => record(folder, options)
    :arrive(truck, job) => weigh(folder, truck, :arrival(job))
    :reweigh(truck) => weigh(folder, truck, :between)
    :depart(truck) => weigh(folder, truck, :departure)
    :list => list(folder)
    :settle(visit, note) => ask(folder, :settle(visit, note))
    :approve(visit) => ask(folder, :approve(visit))
    :correct(visits, options) => correct(folder, visits, options)
  }
}

fn main() -> u8 {
  options = cli.read<Options>("yard") catch e { return cli.report(e) }
  folder = options.folder.path()
  obey(folder, options.command) catch e {
    report(if e is store.NoYard(_) { "there's no yard in {folder.display()}" } else { "{e}" })
  }
}
