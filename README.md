# yard
A truck scale recorder for a rubble yard with unreliable power. It picks steady weights from the scale's serial line, keeps each open visit on disk, and writes a ticket when the truck leaves. After a power cut it rebuilds the yard list, finishes pending tickets, and checks whether the last truck is still on the scale.

## Running it
Build it with `stet build`, and install tmp/main as `yard`. Make a new yard with `init`, once and by hand. An existing yard needs none. Have a service manager start the recorder at boot, and again whenever it exits. The machine needs a clock with a battery, and a journaling file system such as ext4.

Every command takes `-f FOLDER`, where the yard is kept.

| Command | What it does |
|-|-|
| `init` | Makes an empty yard, and the folder if needed. It refuses a folder that has a yard.json, a ticket or a settlement |
| `run --scale DEVICE` | Is the recorder. Where there's no yard, it creates nothing and exits with 1. `run --help` has the line's speed and the tolerances |
| `arrive TRUCK JOB` | Weighs a truck in. The job is `dump`, `collect` or `both` |
| `reweigh TRUCK` | Weighs it between dumping and loading |
| `depart TRUCK` | Weighs it out, and writes its ticket in FOLDER/tickets |
| `list` | Shows the trucks inside and the visits for the attendant, even with the recorder down |
| `settle VISIT NOTE` | Closes a visit with no ticket, and files its weighings and the note in FOLDER/settled |
| `approve VISIT` | Tickets a complete visit that was held because its truck could have left and come back during outages, or that a correction held |
| `correct VISIT... --note NOTE` | Makes one finished visit out of one or more that are open or held, or fixes the plate of a truck that's still in the yard. It takes `--truck PLATE`, `--job JOB` and `--preview` |

If a weighing gets no answer, repeat the command before the truck moves. The exit code is 0 if it's recorded, even for a visit that goes to the attendant, 1 for a refusal or a failure, and 2 for a wrong command line. It's 101 or 141 if the answer can't be printed, even though the weighing was recorded.

An indicator may send zeros with a truck on it. So even after the scale has been found empty, and through restarts, a request gets "Already recorded", exits with 0 and records nothing if all of these hold:
- It has the plate, command and job of the yard's latest weighing, and its steady weight is within 400 kg of that one. The plate may be the one that was typed, or the one that it has been corrected to.
- The clock is no more than `--round-trip` from that weighing, either way.
- Since that weighing, the scale hasn't read under 400 kg for 30 seconds without a break. Any other line, a silence, a stall or a restart is a break.

Once the visit has been approved or settled, a repeated answer gives the weighing and then only "The attendant has closed this visit." If it has been corrected since that weighing, that's "The attendant has corrected this visit.", whatever the attendant does next.

**A standing truck can still be recorded twice** after zeros, once either of those times has passed.

**"Already recorded" can hide a second trip.** Until the scale is found empty, it's the answer however long the outage was. So a truck that makes another whole trip in one outage, and is back on the scale at the same weight, is told of its first.

Once the scale has read -400 kg or less for a second without a break, it has lost its zero until it's next found empty, even through restarts. Any other line, over two seconds with no line, a stall or a restart is a break. Meanwhile every `arrive`, `reweigh` and `depart`, even a repeat or one that's waiting, records nothing, exits with 1 and says "the scale has lost its zero, so zero it with nothing on it". The log says when that begins and ends, and the other commands work as usual.

**A wrong zero that doesn't show in this way isn't caught.** It may be out by under 400 kg or the other way, or the next truck may drive on before the recorder has seen an unbroken second, or the power may go before that's saved. An indicator that sends five seconds of zeros as it starts is found empty, even if its zero is still wrong.

Every restart of the recorder and every silence of the scale is an outage, however short, and may be taken to start up to a minute early. Take the outages between two consecutive weighings of a visit. If more than `--round-trip` (30 minutes by default) passes from the start of the first to the end of the last, the truck could have left and come back unweighed, so its ticket waits for `approve`.

If the recorder starts with its clock a second or more behind the saved yard's, that outage can't be timed. Every open visit then waits for `approve` in the same way, even if the clock is put right. That outage doesn't count against later arrivals.

The first release kept no record of outages. When a yard that it saved is opened, every open visit with two consecutive weighings more than `--round-trip` apart, either way, is in doubt as after a long outage. **That can't be done once a later release has saved the yard,** since its first reading erased the sign of which release a visit came from. Such a visit may get an automatic ticket, so check any that `list` still shows.

**Two trips can still be paired** on one ticket if the truck is quicker than `--round-trip`, or passes the scale unweighed while it's working, or if the clock loses time while the recorder is down, but not enough to start a second behind the saved yard's.

Once its folder has been moved, removed or replaced, a recorder confirms nothing more, and writes nothing to whatever is now at that path. Within five seconds, even if it's idle, it logs why and exits with 1, unless a call to the disk holds it up. A change that was being saved just then may be in the old folder, unconfirmed.

**Stop the recorder before you restore a backup into its folder.** It doesn't notice files that are overwritten or deleted there, and its next save replaces yard.json. A folder that's moved away and straight back may not be noticed either. A folder that's replaced just as the recorder starts may be left with a dead socket, which the next recorder replaces.

The indicator has to send gross kilograms continuously, as lines like `ST,GS,+0012340kg` or just `12340`. To try it with a named pipe in place of a scale:

```sh
mkfifo scale
yard -f demo init
yard -f demo run --scale scale 2> recorder.log &
recorder=$!
sleep 1
load() { for i in $(seq 30); do echo $(($1 + i % 3 * 20 - 20)); sleep 0.1; done > scale; }

load 30000 & yard -f demo arrive AB12 both; wait $!; load 0
load 12000 & yard -f demo reweigh AB12; wait $!; load 0
yard -f demo list
load 28000 & yard -f demo depart AB12; wait $!
cat demo/tickets/000001.txt
kill $recorder
```

## Correcting a visit
If AB12 arrived as visit 1, and its departure was typed as AB21 and became visit 2:

```sh
yard -f demo correct 1 2 --truck AB12 --note "checked with the driver"
```

That needs the recorder, but no truck on the scale. The corrected visit takes the lowest of the numbers, and has all their weighings in the order in which they were recorded, whatever the clock said. `--truck` sets its plate, and `--job` its arrival's job. Its ticket or settlement also shows each correction's time and note, and the number, plate and job that each visit was first recorded with. `--preview` gives the same refusal, or the same answer after "Preview. ", and changes nothing.

It's refused, and changes nothing, if:
- A visit isn't open or held, or is named twice.
- The plates differ and there's no `--truck`, or it would change nothing.
- The result lacks a weighing, has one too many or out of order, or has a load that's zero or goes the wrong way. The next section has the one exception.
- Another visit under the resulting plate is still open from before these weighings, or has a weighing between the first and last of them. That one may since have been ticketed or settled, and archived.

It gets the next ticket at once, unless it's held as `may be two trips` because:
- One of the visits is in doubt after outages, a slow clock or an upgrade, even from after the truck really left.
- One had ended before the last of the weighings.
- The first and last weighings are more than `--max-stay` apart, either way.
- It joins visits, and one began under a release from before `correct`.
- It's from the first release, which kept no record of outages, and has consecutive weighings more than `--round-trip` apart.

Otherwise, a job changed from `both` is held as `may have missed its middle weighing`. A held correction can be approved, settled or corrected again, but only `approve` tickets it.

For corrections, yard.json remembers which plates were weighed since the oldest visit on the lists began. So it stays small while the lists are kept clear, and grows by a little for each plate while an old visit is left on them. Earlier releases can't read a yard.json that this one has saved.

## Fixing a plate in the yard
If AB12's arrival was typed as AB21, and `list` still shows it under "Trucks still in the yard":

```sh
yard -f demo correct 1 --truck AB12 --note "misread the plate"
```

That says "Visit 1: AB21 corrected to AB12. Still in the yard." The visit stays open under its number, the next `reweigh` or `depart` for AB12 continues it, and AB21 is free for another truck. The driver gets the ticket on the way out, just as if the plate had been typed right, so outages from before the correction still count. `--preview`, the record on the ticket or settlement, and the answer to a repeat are as for any correction. A later weighing and its repeat get the usual words.

It's refused, and changes nothing, if:
- The visit already has that plate.
- It has `--job`, names several visits or names one on the attendant's list, even an overdue one, and the result is unfinished.
- The new plate has another open visit. If that's another truck's or an earlier trip's, correct or settle it first.
- The new plate has been weighed on another visit since this one began.

If the other visit has a weighing from this same trip, don't settle it, or the trip can never be ticketed. Name both visits to join them once the truck has departed.

## What's proved
src/promises.stet has the eight proofs below that begin with "So". The others are claims beside the code. They all know a truck only by its plate, so a weighing that's typed under another truck's plate counts as that truck's.

**The scale.** These start from readings that have been parsed and timed. A stall of the recorder counts as an unreadable line.
- A steady weight is within `--wobble` of every one of at least five consecutive readings, which lasted `--steady-for`. A weighing records the weight that's steady at that moment, and never an earlier one.
- The scale is empty exactly when it has read under 400 kg, with no other line or silence between, for a second. That's five seconds after a restart or a silence, until it's next steady or empty.
- After a weighing, no other is recorded until the scale is found empty. The one exception is after a restart or a silence. The first steady weight and the one to be recorded must then both be over 400 kg from the last weighing, and the request must have another plate, command or job.
- So a truck that stands through a restart isn't recorded again, whoever asks, if the indicator starts with under five seconds of zeros and then stays within 400 kg, less `--wobble`, of the recorded weight.
- Once the scale is found empty, and until it loses its zero, the yard records every steady weighing that it's given, except a repeat within the three bounds under "Running it".
- So such a repeat is told of the first weighing, or that the zero is lost, and changes nothing, whatever outages, clock changes, approvals, settlements and corrections come between. A repeat under a corrected plate is only tested.
- The zero is lost exactly when the scale has read -400 kg or less for a second, with no other line between and no wait of over two seconds. It stays lost until the scale is found empty, and meanwhile a request for a weighing is refused for that reason.
- So no weighing is recorded in that time, whatever outages, clock changes, approvals, settlements and corrections there are.

**Visits and tickets.** These are about the recorder's own records, and stop short of the printed words.
- Every ticket has all the weighings that its job needs, and each load is the exact difference between one and the next.
- A departure's ticket has the weighings of that truck's open visit and the departure, and no others. Any departure with no ticket goes on the attendant's list with its weighings, and so does a visit that's overdue or that a new arrival cuts short.
- A departure that completes a visit gets the next ticket number, unless it's overdue, is in doubt after outages, or has a load that's zero or goes the wrong way. Ticket and visit numbers only go up.
- `approve` works exactly when the visit is held for outages or by a correction, and such a visit has all its weighings, with loads that go the right way. That visit leaves the list, and gets the next ticket.
- `settle` works exactly when the visit is open or held, and files that visit with its note. Neither command changes any other visit, and a weighing changes no other truck's.

**Corrections.** These too are about the recorder's own records. Looking up the named visits is only tested.
- A corrected visit has each weighing of the named visits once, and no others, with nothing changed but the arrival's job. A finished visit also has them in the order of recording, with the lowest visit number and the plate and job that were asked for. That's proved of the joining step alone, and only tested for the whole command.
- A visit stays open only if it was named alone, with no `--job`, and was open and not overdue. It moves to the plate that was asked for, which had no open visit. It frees its old one, and keeps its outages and any doubt.
- Otherwise the named visits leave the lists. Either way no other visit changes, and a refusal changes nothing.
- A finished visit either gets the next ticket or waits for approval. It waits exactly when one of the reasons under "Correcting a visit" applies, or a named visit was already waiting.
- So once a weighing's visit is in doubt after outages, a slow clock or an upgrade, no correction puts that weighing on a ticket, however the visit is then continued, ended, joined or corrected.
- A corrected visit's record has the number, plate and job that each named visit was first recorded with, and the time and note of this correction and all their earlier ones.
- So whatever follows, a ticket or a settlement with one of that visit's weighings still has that record. That proof assumes that no other visit has the same weighing.

**Outages.** These go by the times that the machine's clocks give.
- The first good reading after a restart or a silence counts as an outage against every open visit, before that reading can weigh a truck. The outage is taken to start at the last weighing, or no earlier than a minute before the last good reading.
- An outage puts a visit in doubt exactly when it ends more than `--round-trip` after the start of the first outage since that truck was last weighed. A visit in doubt gets no ticket until it's approved, and neither a middle weighing nor another truck's clears the doubt. An outage changes no held visit and no ticket.
- So if a truck leaves unweighed in one outage, and is back unweighed more than `--round-trip` later in that or another, its visit gets no automatic ticket, whichever plates the attendant gives it. That proof assumes that while the truck is away, nothing is weighed under its visit's plate and the clock isn't set back.
- The recorder compares its clock with the saved yard's before it saves anything, or looks at any reading or request. That puts every open visit in doubt if it's a second or more behind. Otherwise it puts in doubt just those that still have no record of outages, as the first release saved them, and have consecutive weighings more than `--round-trip` apart.
- So a visit that's open at a start with a slow clock gets no automatic ticket, whatever then happens to the clock, to its plate or in the yard.
- So neither a departure nor a correction tickets such a visit of the first release, whatever follows the upgrade. The proof for corrections assumes that no other visit has a weighing from the same instant.

**Saving.** These trust that a saved file is written wholly or not at all, and outlasts a power cut. They also assume that nothing else writes inside the folder.
- No request is answered while the yard has an unsaved change, whether from a weighing, an approval, a settlement, a correction, an outage, a slow clock, the scale's zero or a truck leaving the scale. Each is also saved before the next reading is looked at. Only the time of the last reading in an empty yard is left unsaved.
- A ticket or a settlement is in the saved yard before its own file is written, and stops being pending only after that.
- A recorder only starts from a yard that it has read. It carries on from that, and finishes what was pending.
- Once it's listening on its socket, it only writes in the folder that it opened, whatever takes that path. No request is answered until a check that the folder is still in place has passed. That check itself is only tested.

## What's checked as it runs
When yard.json is read, its tickets have to match their weighings, and a visit that waits for approval has to be complete. The recorder won't start otherwise, or if the folder has a ticket or a settlement that yard.json doesn't know of. That can't see files that have been moved away, so leave the newest of each when you archive them.

## What's only tested
- Reading the indicator's lines, and that a truck which stands still does get a steady weight.
- Timing those lines, and so that a stall takes at most 0.35 s off the wait for a steady or an empty scale.
- Passing the options, each line and each request to the recorder, and each answer to the right caller.
- That a request is refused if its truck may have driven off since it was made.
- Reading the clocks, and so noticing a slow one before it catches up, and timing an outage across a stalled save, a suspend or a clock that's set back.
- That a repeated answer says that the attendant has closed or corrected the visit exactly when that's so, and knows the corrected plate.
- That a correction is refused exactly when it should be, including the search for another visit under its plate, and which reason a held one is given. Drawn yards are compared with a model that forgets no visit, which also checks that no weighing is in two tickets or settlements.
- That a preview gives the real answer, that a corrected visit's record has nothing extra and is in order, and that a yard whose lists are kept clear stays small.
- The wording of answers, tickets, lists and the log, and the names of their files.
- What `init` makes and refuses, and that `run` creates nothing where there's no yard.
- Noticing that the folder has been moved, removed or replaced, and stopping within five seconds.
- That yard.json reads back as it was written, and so that a restart loses no confirmed weighing, correction, outage or doubt, forgets no lost zero, records no truck twice and repeats no ticket number.

The tests in src/ use simulated kills, power cuts and disk faults, with trucks that stand on the scale through an outage or pass it unweighed. Those in test/ use a real pseudo-terminal, socket, disk and signals. It hasn't met a physical indicator.
