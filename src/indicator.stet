// The serial line from the scale's indicator. It's opened again whenever it's lost, since a USB
// adapter may vanish in a power dip, or appear some time after the recorder starts.
import exec { Exec }
import net
import streams { LineReader }
import system
import tasks
import ./readings { Reading }

const max_line_bytes = 256
const retry_interval = 1s

pub type Baud = Int where 50 <= it <= 4_000_000

pub type Received = bytes(List<u8>) | nothing | hung_up

pub unique type Indicator {
  device: Path,
  baud: Baud,
  retry_at: MonotonicTime,
  line: net.Conn? = none,
  lines: LineReader = LineReader.new(max_line_bytes),
  last_failure: system.FsError? = none,
}

pub fn Indicator.new(device: Path, baud: Baud) -> Indicator {
  Indicator { device, baud, retry_at: Clock.monotonic() }
}

pub fn Indicator.connect_if_due(edit self) {
  if @line is not none or Clock.monotonic() < @retry_at { return }

  @retry_at = Clock.monotonic() + retry_interval
  @line = open_line(@device, @baud) catch e {
    if @last_failure != e { Log.line("waiting for {@device.display()}: {e}") }
    @last_failure = e
    return
  }

  @lines = LineReader.new(max_line_bytes)
  @last_failure = none
  Log.line("reading the scale at {@device.display()}")
}

fn open_line(device: Path, baud: Baud) -> net.Conn {
  // Nothing is ever sent, but the speed can't be set on a line that's only open for reading.
  line = match Exec.open_stream(device, :both) {
    :ok(opened) => opened
    :failed(e) => fail e
  }

  // A named pipe has no modes.
  :ok(found) = Exec.modes(line) else return line

  // No byte is echoed or treated as a command. `istrip` drops the parity bit of a 7-bit indicator.
  var modes = copy found
  modes.set([:icanon, :echo, :echonl, :isig, :iexten, :ixon, :ixoff, :igncr, :brkint], false)
  modes.set([:cread, :clocal, :istrip], true)
  modes.set_character(:min, 1)
  modes.set_character(:time, 0)
  if Exec.set_modes(line, modes) is :failed(e) { fail e }
  if Exec.control_line(line, :speed(baud)) is :failed(e) { fail e }
  line
}

// Waits for bytes until it's canceled or times out, which loses none.
pub fn Indicator.receive(self) -> Received {
  line = @line else {
    _ = tasks.sleep(retry_interval)
    return :nothing
  }

  var bytes = List<u8>()
  match Net.read(line, edit bytes, 4096) {
    :ok(_) => :bytes(bytes)
    :timed_out | :canceled => :nothing
    :closed | :malformed => :hung_up
  }
}

// Returns an item for each line that's now complete, which is none if it isn't a reading.
pub fn Indicator.decode(edit self, received: Received) -> List<Reading?> {
  if received is :hung_up {
    Log.line("lost the scale at {@device.display()}")
    @line = none
  }

  :bytes(bytes) = received else return []

  // Indicators end their lines with CR, LF or both.
  var unread: List<u8> = bytes.map(byte => if byte == '\r' { '\n' } else { byte })
  var decoded = List<Reading?>()
  loop {
    has_line = @lines.next_from_buffer(edit unread, false) catch streams.LineTooLong(_) {
      decoded.push(none)
      continue
    }

    if not has_line { return decoded }
    if not @lines.line().is_empty() { decoded.push(readings.parse(@lines.line())) }
  }
}
