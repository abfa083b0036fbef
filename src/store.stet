// The yard's folder. yard.json is replaced whole at each change, so a power cut leaves the old yard
// or the new one. A ticket gets its number there before its own file is written, so writing it
// again after a restart gives the same ticket.
import error
import file_details
import io
import json
import zone { Zone }
import ./wording
import ./yard { Settlement, Ticket, Yard }

// The folder's layout. Every name here is relative to the folder.
table Entry | name: Str {
  yard      | "yard.json"
  tickets   | "tickets"
  settled   | "settled"
}

// These are written out, since a name that's filled in counts as data, and a path with data in it
// can't follow every link that stays inside the folder.
fn Entry.path(self, folder: Path) -> Path {
  match self {
    :yard => "{folder}/yard.json"
    :tickets => "{folder}/tickets"
    :settled => "{folder}/settled"
  }
}

// Each ticket and each settlement is a file, which has the ticket's number or the visit's.
table Paper  | subfolder: Entry | prefix: Str {
  ticket     | :tickets         | ""
  settlement | :settled         | "visit-"
}

fn Paper.file_name(self, number: Int) -> Text { "{@prefix}{number.zero_pad(6)}.txt" }
fn Paper.file(self, number: Int) -> Text { "{@subfolder.name}/{@file_name(number)}" }

// Goes through the folder's tickets and then its settlements, and leaves out any other file.
fn for_each_paper<E>(folder: Path, handle: fn(Paper, Int) fails E) {
  for paper in Paper.all {
    names = io.list_names(paper.subfolder.path(folder)) catch io.Error { reason: :missing, .. } {
      continue
    }

    for name in names {
      number = name.trim_prefix(paper.prefix).trim_suffix(".txt").to_int() else continue
      if name == paper.file_name(number) { handle(paper, number) }
    }
  }
}

fn encode(state: Yard) -> Text { json.encode(state) + "\n" }

pub data NoYard {}

// This is safe beside a running recorder.
pub fn load(folder: Path) -> Yard {
  saved = io.read(Entry.yard.path(folder)) catch io.Error { reason: :missing, .. } {
    fail NoYard {}
  }

  json.decode_saved<Yard>(saved) catch e { fail error.other("yard.json is damaged: {e}") }
}

// The system releases the lock however the process ends.
fn lock(folder: io.Folder) -> io.Lock {
  folder.lock(0s) catch io.Error { reason: :busy, .. } {
    fail error.other("another recorder is using {folder.name}")
  }
}

// Saves an empty yard, unless the folder has any sign of another.
pub fn init(folder: Path, max_stay: Duration) {
  if io.exists(Entry.yard.path(folder)) {
    fail error.other("there's already a yard in {folder.display()}")
  }

  var has_papers = false
  for_each_paper(folder, (_, _) => has_papers = true)
  if has_papers {
    fail error.other("there are already tickets or settlements in {folder.display()}")
  }

  io.make_folders(folder)
  _lock = lock(io.Folder.open_to_edit(folder))
  io.save_new(Entry.yard.path(folder), encode(Yard(max_stay)))
}

// The right to change a folder. Another folder can take its path at any time, so files are only
// written through `opened`.
pub unique type Store {
  folder: Path,
  opened: io.Folder,
  real_path: Text,
  local: Zone,
  lock: io.Lock,
}

// This changes nothing, and fails if there's no yard.
pub fn Store.open(folder: Path, local: Zone) -> Store {
  if io.stat(Entry.yard.path(folder)) is none {
    // A ticket or a settlement would show that it had one. Their numbers start from 1.
    for_each_paper(folder, (paper, number) => if number >= 1 { fail older_than(paper, number) })
    fail NoYard {}
  }

  opened = io.Folder.open_to_edit(folder)
  Store { folder, real_path: io.real_path(folder), local, lock: lock(opened), opened }
}

// Fails if the folder has been moved, removed or replaced. A path such as . moves with its folder,
// so that only shows in the real one.
pub fn Store.check_in_place(self) {
  real_path: Text? = io.real_path(@folder) catch io.Error { reason: :missing, .. } { none }
  is_in_place = real_path == @real_path
    and io.stat(@folder) is some(found)
    and @opened.stat() is some(own)
    and found.is_same_file(own)
  if not is_in_place {
    fail error.other("the yard's folder has been moved, removed or replaced")
  }
}

// Rebuilds the yard, and finishes its pending tickets.
pub fn Store.recover(self, max_stay: Duration, started: Moment, round_trip: Duration) -> Yard {
  claim if succeeds { was_last_saved(result) and result.max_stay == max_stay }
  claim if succeeds {
    result.pending_tickets.is_empty() and result.pending_settlements.is_empty()
  }

  // It only ever carries on from a yard that was saved. Any doubt is in its first save.
  claim before Store.commit(_, state) {
    last load(@folder) returned saved and state.carries_on_from(saved, started, round_trip)
  }

  var recovered = load(@folder)
  check_is_latest(@folder, recovered)
  recovered.max_stay = max_stay

  lag = recovered.outage_start() - started
  if lag > 0s {
    Log.line("the clock is {lag} behind the saved yard, so this outage can't be timed")
  }

  recovered.note_start(started, round_trip)

  // This is needed even if nothing is pending, since the last run may have died before its sync.
  @commit(edit recovered)
  recovered
}

// A yard from before one of the folder's tickets or settlements would write over it.
fn check_is_latest(folder: Path, state: Yard) {
  unsettled = Set.of(state.listed().map(visit => visit.number))
  for_each_paper(folder, (paper, number) => {
    is_known = match paper {
      :ticket => number < state.next_ticket
      :settlement => number < state.next_visit and not unsettled.has(number)
    }

    if not is_known { fail older_than(paper, number) }
  })
}

fn older_than(paper: Paper, number: Int) -> error.Error {
  match paper {
    :ticket => error.other("yard.json is missing or older than ticket {number}")
    :settlement =>
      error.other("yard.json is missing or older than the settlement of visit {number}")
  }
}

// Whether the latest save succeeded, and was of this yard.
pub spec fn was_last_saved(state: Yard) -> Bool {
  last Store.save(_, saved) returned _ and identical(saved, state)
}

// Makes the yard durable, and then its pending tickets and settlements.
pub fn Store.commit(self, edit state: Yard) {
  claim if succeeds { was_last_saved(state) }
  claim if succeeds {
    state.pending_tickets.is_empty() and state.pending_settlements.is_empty()
  }

  claim state.differs_only_in_pending(old state)

  // A file is only written for what the saved yard has pending, so a restart writes the same one.
  claim before Store.write_ticket(_, ticket) {
    last Store.save(_, saved) returned _ and saved.pending_tickets.has(ticket)
  }

  claim before Store.write_settlement(_, settlement) {
    last Store.save(_, saved) returned _ and saved.pending_settlements.has(settlement)
  }

  // Nothing stops being pending until its file is written.
  claim if succeeds {
    every pending in old state.pending_tickets { Store.write_ticket(ticket: pending) returned _ }
  }

  claim before Yard.forget_ticket(_, written) { Store.write_ticket(ticket: written) returned _ }
  claim before Yard.forget_settlement(_, written) {
    Store.write_settlement(settlement: written) returned _
  }

  @save(state)
  while state.pending_tickets.first() is some(ticket) {
    invariant every pending in old state.pending_tickets {
      state.pending_tickets.has(pending) or Store.write_ticket(ticket: pending) returned _
    }

    @write_ticket(ticket)
    state.forget_ticket(ticket)
    @save(state)
  }

  while state.pending_settlements.first() is some(settlement) {
    @write_settlement(settlement)
    state.forget_settlement(settlement)
    @save(state)
  }
}

fn Store.write(self, name: Str, text: Str) {
  // Nothing is changed by its path.
  claim never uses files except [files.read, io.Folder.save, io.Folder.make_folders]
  claim before io.Folder.save(opened, _, _, _, _) { opened.handle == @opened.handle }
  claim before io.Folder.make_folders(opened, _, _, _) { opened.handle == @opened.handle }

  claim if succeeds {
    last file_details.resolve_inside_text(@folder, name, _) returned file
      and last io.Folder.save(_, path, bytes, _, is_durable) returned _
      and path == file
      and bytes == text.bytes
      and is_durable
  }

  @check_in_place()

  // An open folder follows no link, and the yard's may have links that stay inside it.
  file = file_details.resolve_inside_text(@folder, name, :follow)
  if file.cut_last('/') is (parent, some(_)) { @opened.make_folders(parent) }
  @opened.save(file, text) catch e {
    @check_in_place()  // That's the better reason, if the folder was removed during the save.
    fail e
  }
}

fn Store.save(self, state: Yard) {
  claim if succeeds {
    Store.write(_, "yard.json", json.encode(state) + "\n") returned _
  }

  @write(Entry.yard.name, encode(state))
}

fn Store.write_ticket(self, ticket: Ticket) {
  claim if succeeds {
    Store.write(_, Paper.ticket.file(ticket.number), wording.ticket_text(ticket, @local)) returned _
  }

  @write(Paper.ticket.file(ticket.number), wording.ticket_text(ticket, @local))
  Log.line("wrote ticket {ticket.number}")
}

fn Store.write_settlement(self, settlement: Settlement) {
  claim if succeeds {
    Store.write(
      _,
      Paper.settlement.file(settlement.visit.number),
      wording.settlement_text(settlement, @local),
    ) returned _
  }

  @write(
    Paper.settlement.file(settlement.visit.number),
    wording.settlement_text(settlement, @local),
  )
  Log.line("visit {settlement.visit.number} is settled")
}
