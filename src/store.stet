// The yard's folder. yard.json is replaced whole at each change, so a power cut leaves the old yard
// or the new one. A ticket gets its number there before its own file is written, so writing it
// again after a restart gives the same ticket.
import error
import io
import json
import zone { Zone }
import ./wording
import ./yard { Settlement, Ticket, Yard }

fn yard_file(folder: Path) -> Path { "{folder}/yard.json" }
fn ticket_file(folder: Path, number: Int) -> Path { "{folder}/tickets/{number.zero_pad(6)}.txt" }

// Returns none if nothing has been saved in the folder. It's safe beside a running recorder.
pub fn load(folder: Path) -> Yard? {
  saved = io.read(yard_file(folder)) catch io.Error { reason: :missing, .. } { return none }
  json.decode_saved<Yard>(saved) catch e { fail error.other("yard.json is damaged: {e}") }
}

// The right to change a folder. The system releases the lock however the process ends.
pub unique type Store { folder: Path, local: Zone, lock: io.Lock }

pub fn Store.open(folder: Path, local: Zone) -> Store {
  io.make_folders(folder)
  lock = io.lock("{folder}/", 0s) catch io.Error { reason: :busy, .. } {
    fail error.other("another recorder is using {folder.display()}")
  }

  Store { folder, local, lock }
}

// Rebuilds the yard, and finishes its pending tickets.
pub fn Store.recover(self, max_stay: Duration) -> Yard {
  var recovered = load(@folder) else Yard(max_stay)
  if io.exists(ticket_file(@folder, recovered.next_ticket)) {
    fail error.other("yard.json is missing or older than ticket {recovered.next_ticket}")
  }

  recovered.max_stay = max_stay

  // This is needed even if nothing is pending, since the last run may have died before its sync.
  @commit(edit recovered)
  recovered
}

// Makes the yard durable, and then its pending tickets and settlements.
pub fn Store.commit(self, edit state: Yard) {
  claim if succeeds { io.save returned _ and state.pending_tickets.is_empty() }
  claim before Store.write_ticket(_, _) { Store.save returned _ }
  claim before Yard.forget_ticket(_, written) { Store.write_ticket(ticket: written) returned _ }

  @save(state)
  while state.pending_tickets.first() is some(ticket) {
    @write_ticket(ticket)
    state.forget_ticket(ticket)
    @save(state)
  }

  while state.pending_settlements.first() is some(settlement) {
    @write_settlement(settlement)
    state.forget_settlement(settlement)
    @save(state)
  }
}

fn Store.save(self, state: Yard) { io.save(yard_file(@folder), json.encode(state) + "\n") }

fn Store.write_ticket(self, ticket: Ticket) {
  io.make_folders("{@folder}/tickets")
  io.save(ticket_file(@folder, ticket.number), wording.ticket_text(ticket, @local))
  Log.line("wrote ticket {ticket.number}")
}

fn Store.write_settlement(self, settlement: Settlement) {
  io.make_folders("{@folder}/settled")
  file: Path = "{@folder}/settled/visit-{settlement.visit.number.zero_pad(6)}.txt"
  io.save(file, wording.settlement_text(settlement, @local))
  Log.line("visit {settlement.visit.number} is settled")
}
