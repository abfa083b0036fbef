// The Unix socket between the commands and the recorder. A caller sends one line of JSON, gets one
// back, and can withdraw its request by hanging up.
import conns { Conns }
import error
import json { Json }
import net
import streams { LineReader }
import tasks
import ./corrections { Change }
import ./visits { Plate, Stage }

const max_message_bytes = 1 << 20

// How long a request may wait for a steady weight.
pub const patience = 20s

// A weighing says when it was asked for, since the recorder may not read it until much later.
pub type Request =
  | weigh(Plate, Stage, asked_at: Moment)
  | settle(visit: Int, note: Text)
  | approve(visit: Int)
  | correct(Change, is_preview: Bool)

pub type Answer = done(Text) | refused(Text)

Request is Json
Answer is Json

fn socket(folder: Path) -> Path { "{folder}/socket" }

pub fn ask(folder: Path, request: Request) -> Answer {
  tasks.limit_waits(patience + 10s, () => {
    recorder = net.connect_at(socket(folder)) catch e {
      fail error.other("can't reach the recorder: {e}")
    }

    answer = exchange(recorder, request) catch _ { none }
    answer else fail error.other("the recorder didn't answer, and it's safe to ask again")
  })
}

fn exchange(recorder: net.Conn, request: Request) -> Answer? {
  recorder.add(json.encode(request) + "\n")
  var lines = LineReader.new(max_message_bytes)
  if recorder.next_line(edit lines) { json.decode<Answer>(lines.line()) } else { none }
}

pub type CallerId = distinct Int

// The recorder's end.
pub unique type Callers {
  listener: net.Conn,
  connections: Conns<CallerId>,
  unfinished_lines: Map<CallerId, List<u8>> = Map(),
  accepted: Int = 0,
}

// This replaces a socket that a power cut left behind.
pub fn Callers.listen(folder: Path) -> Callers {
  limits = conns.Limits {
    max_unsent_bytes: max_message_bytes,
    max_connections: 64,
    idle_timeout: patience * 2,
    write_timeout: patience,
  }

  Callers { listener: net.listen_at(socket(folder)), connections: Conns<CallerId>.new(limits) }
}

pub fn Callers.wait(edit self) { @connections.wait_and_accept([@listener.id()]) }

// Returns the requests that arrived during `wait`.
pub fn Callers.take_requests(edit self) -> List<(CallerId, Request)> {
  var requests = List<(CallerId, Request)>()
  while @connections.next() is some(event) {
    match take event {
      :accepted(connection, _) => {
        @accepted += 1
        caller = CallerId(@accepted)
        if @connections.add(caller, connection) { @unfinished_lines[caller] = [] }
      }
      :data(caller, bytes) => if @add_bytes(caller, bytes) is some(request) {
        requests.push((caller, request))
      }
      :read_closed(caller) => @connections.abort(caller)
      :closed(caller, _) => _ = @unfinished_lines.swap_remove(caller)
      :writable(_) => {}
    }
  }

  requests
}

fn Callers.add_bytes(edit self, caller: CallerId, bytes: [u8]) -> Request? {
  var line = try @unfinished_lines.swap_remove(caller)
  line.extend(bytes)
  if not bytes.has('\n') and line.size < max_message_bytes {
    @unfinished_lines[caller] = line
    return none
  }

  json.decode<Request>(line) catch e {
    @answer(caller, :refused("that isn't a request: {e}"))
    return none
  }
}

pub fn Callers.is_connected(self, caller: CallerId) -> Bool { @connections.has(caller) }

pub fn Callers.answer(edit self, caller: CallerId, answer: Answer) {
  _ = @connections.send(caller, json.encode(answer) + "\n")  // The caller may have gone.
  @connections.close(caller)
}
