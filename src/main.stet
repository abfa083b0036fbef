// The command line. `yard run` is the recorder.
import cli
import io
import sockets
import system
import zone
import ./indicator { Baud, Indicator }
import ./recorder
import ./scale { Tolerance, Wobble }
import ./store { Store }

// Weighs trucks in and out of a yard, and keeps their visits through power cuts.
data Options {
  folder: cli.File,  // where the yard list and the tickets are kept
  command: Command,
}

type Command =
  | run(Run)  // read the scale, and record until stopped

data Run {
  scale: cli.File,          // the indicator's serial port, or a named pipe
  baud: Baud = 9600,        // the serial port's speed
  wobble: Wobble = 40,      // how far apart a steady weight's readings may be
  steady_for: Period = 2s,  // how long they have to stay that close
  max_stay: Period = 4h,    // a longer visit goes to the attendant
}

type Period = Duration where it >= 1s, "must be at least 1s"

Options is cli.Cli { folder as "-f --folder FOLDER", command as "COMMAND" }
Run is cli.Cli { scale as "--scale DEVICE", wobble as "--wobble KG" }

fn record(folder: Path, options: Run) {
  (_, received) = sockets.until_signal([:int, :term, :hup], 10s, () => {
    recorder.run(
      Store.open(folder, zone.local(system.time_zone())),
      Indicator(options.scale.path(), options.baud),
      Tolerance { wobble: options.wobble, settle_time: options.steady_for },
      options.max_stay,
    )
  })

  if received is some(signal) { Signals.exit_with_signal(signal) }
}

fn obey(folder: Path, command: Command) {
  match command {
    :run(options) => record(folder, options)
  }
}

fn main() -> u8 {
  options = cli.read<Options>("yard") catch e { return cli.report(e) }
  obey(options.folder.path(), options.command) catch e {
    return io.report(1, system.unquoted_line("yard: {e}"))
  }

  0
}
