// What the scenes share: a yard, its commands, its scale and its files.
import io
import tasks
import server/scenarios {
  CommandResult, HostProcess, main_host, read_file, run_command, start_command, wait,
}
import ../main { on_new_machine }

pub fn in_yard(scene: fn()) {
  on_new_machine(() => {
    expect run_yard("init").exit_code == 0
    scene()
  })
}

pub fn run_yard(command: Str) -> CommandResult { run_command("-f yard {command}") }
pub fn start_yard(command: Str) -> HostProcess { start_command("-f yard {command}") }

pub fn run_correct(words: Str, note: Str = "checked with the driver") -> CommandResult {
  run_yard("correct --note \"{note}\" {words}")
}

pub fn lists() -> Text { run_yard("list").stdout }

pub const empty_lists = "Trucks still in the yard: 0\nVisits for the attendant: 0\n"

pub fn start_recorder(options: Str = "") -> HostProcess {
  process = start_command("-f yard run --scale /dev/tty {options}", has_terminal: true)
  wait(1s)
  process
}

// The indicator sends one of the lines at each interval, in turn, until the time is up.
pub fn feed(recorder: HostProcess, lines: [Text], time: Duration, interval: Duration = 500ms) {
  for i in 0..time.micros().ceil_div(interval.micros()) {
    recorder.type_text("{lines[i % lines.size]}\r\n")
    if tasks.sleep(interval) is not :woke { return }
  }
}

// The scale holds a weight, which wobbles by 20 kg either way.
pub fn hold(recorder: HostProcess, kg: Int, time: Duration) {
  feed(recorder, [0, 20, 0, -20].map(wobble => "ST,GS,{kg + wobble}kg"), time)
}

// Runs a command while the scale holds a weight.
pub fn stand(recorder: HostProcess, kg: Int, command: Str) -> CommandResult {
  tasks.cancel_when(() => run_yard(command), () => hold(recorder, kg, 1h))
}

// A truck drives on, is weighed, and drives off.
pub fn cross(recorder: HostProcess, kg: Int, command: Str) -> CommandResult {
  answer = stand(recorder, kg, command)
  hold(recorder, 0, 2s)
  answer
}

pub fn printed(line: Str) -> CommandResult { CommandResult { stdout: "{line}\n" } }

pub fn refusal(message: Str) -> CommandResult {
  CommandResult { exit_code: 1, stderr: "yard: {message}\n" }
}

pub fn is_held(answer: Str) -> Bool {
  answer.ends_with("No ticket, see the attendant: may have left and come back during an outage.\n")
}

pub fn needs_approval(truck: Str, kg: Str, reason: Str = "may be two trips") -> CommandResult {
  printed("Visit 1: {truck} corrected to {kg} kg of rubble. Needs approval: {reason}.")
}

pub fn ticket_file(number: Int) -> Text? { read_file("yard/tickets/{number.zero_pad(6)}.txt") }

pub fn settlement_file(visit: Int) -> Text? {
  read_file("yard/settled/visit-{visit.zero_pad(6)}.txt")
}

pub fn ticket_names() -> List<Text> {
  main_host().run_function(() => io.list_names("yard/tickets") catch e { panic("{e}") })
}

pub fn on_disk(work: fn() fails io.Error) {
  main_host().run_function(() => work() catch e { panic("{e}") })
}
