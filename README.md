# yard
`yard` records a truck scale in a rubble yard where the power often fails. It weighs each truck on its way in and out, and writes a ticket for the rubble that it dumped or the stone that it collected. Unfinished visits outlast a power cut, and a truck that stands on the scale through one isn't recorded twice. A visit that's missing a weighing, or may be two trips, goes to the attendant and gets no automatic ticket.

One process, the recorder, reads the scale and keeps the yard in a folder. The other commands talk to it.

## Try it
Build it with `stet build`, and install tmp/main as `yard`. In an empty folder, start a recorder with a named pipe in place of the scale:

```sh
mkfifo scale
echo 0 > weight
while sleep 0.1; do cat weight; done > scale &
indicator=$!
next_truck() { echo 0 > weight; sleep 2; echo $1 > weight; sleep 1; }

yard -f demo init
yard -f demo run --scale scale 2> recorder.log &
recorder=$!
```
```text
Made a new yard in demo.
```

Truck AB12 arrives with rubble, is weighed again once it has dumped, and leaves with stone. Your ticket will show other times.

```sh
next_truck 30000; yard -f demo arrive AB12 both
next_truck 12000; yard -f demo reweigh AB12
next_truck 28000; yard -f demo depart AB12
cat demo/tickets/000001.txt
```
```text
Visit 1: AB12 arrived to dump and collect at 30,000 kg.
Visit 1: AB12 weighed again at 12,000 kg.
Visit 1: AB12 departed at 28,000 kg. Ticket 1: 18,000 kg of rubble and 16,000 kg of stone.
Ticket 1
Truck AB12, visit 1

2027-01-08 09:00 UTC  arrived to dump and collect  30,000 kg
2027-01-08 09:00 UTC  weighed again                12,000 kg
2027-01-08 09:00 UTC  departed                     28,000 kg

Rubble dumped    18,000 kg
Stone collected  16,000 kg
```

The plate of truck CD34 is mistyped twice. The attendant fixes its arrival while it's still in the yard, and later joins that visit to its departure. The last line ends the demo.

```sh
next_truck 25000; yard -f demo arrive CD43 dump
yard -f demo correct 2 --truck CD34 --note "misread the plate"
next_truck 10000; yard -f demo depart CD35
yard -f demo correct 2 3 --truck CD34 --note "checked with the driver"
kill $recorder $indicator
```
```text
Visit 2: CD43 arrived to dump at 25,000 kg.
Visit 2: CD43 corrected to CD34. Still in the yard.
Visit 3: CD35 departed at 10,000 kg. No ticket, see the attendant: not weighed on arrival.
Visit 2: CD34 corrected. Ticket 2: 15,000 kg of rubble.
```

## Running a yard
Run `init` once, by hand. Then have a service manager start the recorder at boot, and again whenever it exits. The machine needs a clock with a battery, and a journaling file system such as ext4. The scale's indicator has to send gross kilograms continuously, as lines like `ST,GS,+0012340kg` or just `12340`.

Every command takes `-f FOLDER`, where the yard is kept.

| Command | What it does |
|-|-|
| `init` | Makes an empty yard, and the folder if needed. It refuses a folder that has a yard.json, a ticket or a settlement. |
| `run --scale DEVICE` | Runs the recorder. Where there's no yard, it creates nothing and exits with 1. `run --help` lists its options. |
| `arrive TRUCK JOB` | Weighs a truck in. The job is `dump`, `collect` or `both`. |
| `reweigh TRUCK` | Weighs it between dumping and loading. |
| `depart TRUCK` | Weighs it out, and writes its ticket in FOLDER/tickets. |
| `list` | Shows the trucks inside and the visits that are held for the attendant, even with the recorder down. |
| `settle VISIT NOTE` | Closes a visit with no ticket, and files its weighings and the note in FOLDER/settled. |
| `approve VISIT` | Tickets a complete visit that's in doubt, or that a correction has held. |
| `correct VISIT... --note NOTE` | Fixes the plate of a truck in the yard, or makes one finished visit out of one or more. It takes `--truck PLATE`, `--job JOB` and `--preview`. |

If a weighing gets no answer, repeat the command before the truck moves. The exit code is 0 if it's recorded, even for a visit that goes to the attendant, 1 for a refusal or a failure, and 2 for a wrong command line. It's 101 or 141 if the weighing was recorded but the answer can't be printed.

## The main rules
NOTES.md has the finer ones.

**A repeat records nothing.** Until the scale is found empty, a driver who asks again is told "Already recorded", however long the power was off. An indicator may send zeros with a truck on it, so that's also the answer afterward if all of these hold:
- The request has the plate, command and job of the yard's latest weighing, and a weight within 400 kg of it.
- The clock is within `--round-trip` of that weighing. That's the quickest that a truck can leave and come back, and is 30 minutes by default.
- Since then, the scale hasn't read under 400 kg for 30 seconds without a break.

**A scale that has lost its zero weighs nothing.** It has lost its zero once it reads -400 kg or less for a second without a break, and until it's next found empty, even through restarts. The other commands work as usual.

**A visit in doubt waits for `approve`.** Every restart of the recorder and every silence of the scale is an outage, in which a truck could cross unweighed. A visit is in doubt if any of these holds:
- The outages between two of its consecutive weighings span more than `--round-trip`, from the start of the first to the end of the last. An outage may be taken to start up to a minute early.
- It was open when the recorder started with its clock a second or more behind the saved yard's.
- It was open in a yard that the first release saved, and has consecutive weighings more than `--round-trip` apart. That release kept no record of outages.

**A correction keeps every weighing, and shows on the ticket.** If `correct` is given just one truck that's still in the yard and a new plate, the visit stays open. Otherwise the result has to be a complete visit, which is ticketed at once unless it may be two trips or may have missed its middle weighing. `--preview` gives the answer and changes nothing. If a plate is refused because another visit has a weighing from the same trip, don't settle that one, or the trip can never be ticketed. Join the two once the truck has departed.

**A recorder stops if its folder is moved, removed or replaced.** It confirms nothing more, and writes nothing to whatever is now at that path.

## Limits
**A ticket can be wrong.**
- Two trips can be paired if the truck is quicker than `--round-trip`, or passes the scale unweighed while it's working.
- Typing slips can pair two trips, or put another truck's weight on a ticket.
- A waiting request can get the next truck's weight if the scale never reads under 400 kg between them.
- A wrong zero isn't caught if it's out by under 400 kg, or makes the scale read high. Nor is it if the next truck drives on before the recorder has seen an unbroken second of it, or the power goes before that's saved.
- Five seconds of zeros from an indicator that's starting clear a lost zero, even if its zero is still wrong.
- A ticket can't be voided, even for a truck that was half on the scale, or for a load that's only wobble.

**A repeat can be misjudged.**
- A standing truck can be recorded twice after zeros, once they have lasted 30 seconds or `--round-trip` has passed.
- A truck that makes another whole trip in one outage, and is back on the scale at the same weight, is told "Already recorded" about its first.
- Just after a plate is corrected, a like truck that really has the old plate can be told "Already recorded".

**The clock has to keep time.**
- A clock that stops while the power is off hides the outage. One that loses time can hide part of it, unless it starts a second or more behind the saved yard's. Two trips can then be paired.
- Setting the clock back lengthens `--max-stay`.

**The folder needs care.**
- Stop the recorder before you restore a backup. It doesn't notice files that are overwritten or deleted in its folder, and its next save replaces yard.json.
- Leave the newest ticket and the newest settlement when you archive the rest, since they're how the recorder tells that yard.json is out of date.
- A folder that's moved away and straight back may not be noticed. A change that was being saved as the folder went may be in the old one, unconfirmed. A folder that's replaced just as the recorder starts may be left with a dead socket, which the next recorder replaces.
- While an old visit is left on the lists, yard.json grows by a little for each plate that's weighed.
- Releases from before `init` can't read a yard.json that this one has saved.
- A first release's visit isn't put in doubt if a later release has already saved the yard. It may get an automatic ticket, so check any that `list` still shows.

**Some things aren't guarded against.**
- Stopping `settle` or `correct` doesn't withdraw it.
- The recorder stays up, though it can't weigh, if its socket is deleted or its named pipe is made again.
- A note's newlines and control characters reach the ticket as typed.

## What's proved
`stet prove` proves these for every input. They're about the recorder's own records, and stop short of the printed words. They know a truck only by its plate, and start from readings that have been parsed and timed by the machine's clocks.

**The scale**
- A recorded weight is the one that's steady at that moment. It's within `--wobble` of each of at least five consecutive readings, which lasted `--steady-for`.
- The scale is found empty, and loses its zero, exactly when the rules say. Nothing is weighed while the zero is lost.
- After a weighing, no other is recorded until the scale is found empty, unless a restart or a silence is followed by a weight over 400 kg away and another plate, command or job.
- A truck that stands through a restart isn't recorded again, if the indicator starts with under five seconds of zeros and then stays within 400 kg, less `--wobble`, of its weight.
- Once the scale is found empty, and while it has its zero, the yard records every steady weighing that it's given, except a repeat. A repeat under the typed plate changes nothing.

**Visits and tickets**
- Every ticket has all the weighings that its job needs, and each load is the exact difference between one and the next.
- A departure that completes a visit gets the next ticket, with just that visit's weighings, unless it's overdue, is in doubt, or has a load that's zero or goes the wrong way. Any other departure goes to the attendant, as does a visit that's overdue or that an arrival cuts short.
- `approve` works exactly when a visit is waiting for it, and `settle` exactly when a visit is open or held. Neither changes another visit, and a weighing changes no other truck's. Ticket and visit numbers only go up.

**Doubt**
- Every outage counts against every open visit before a truck can be weighed. Outages, a slow clock and an upgrade put a visit in doubt exactly as the rules above say.
- A visit in doubt gets no ticket from a departure or a correction, whatever follows. The proof for an upgrade's corrections assumes that no other visit has a weighing from the same instant.
- A truck that leaves unweighed in an outage, and is back unweighed in one more than `--round-trip` later, gets no automatic ticket. That assumes that meanwhile nothing is weighed under its plate, and the clock isn't set back.

**Corrections**
- A corrected visit has each weighing of the named visits once, and no others, with nothing changed but the arrival's job. No other visit changes, and a refusal changes nothing.
- A visit stays open only if it was named alone with no `--job`, and wasn't overdue. It moves to the plate that was asked for, which had no open visit, and keeps its outages and any doubt.
- A finished visit gets the next ticket, or else waits for approval, exactly as the reasons in NOTES.md say.
- Whatever follows, its ticket or settlement has what each visit was first recorded as, and every correction's time and note. That assumes that no other visit has the same weighing.

**Saving**

These trust that a saved file is written wholly or not at all and outlasts a power cut, and that nothing else writes inside the folder.
- No request is answered while the yard has an unsaved change, apart from the time of the last reading when no truck is inside.
- A ticket or a settlement is in the saved yard before its own file is written, and stays pending until then.
- A recorder only starts from a yard that it has read, and finishes what was pending.
- Once it's listening, it only writes in the folder that it opened. It answers no request until a check that the folder is still in place has passed.

## What's checked as it runs
The recorder won't start if a ticket in yard.json doesn't match its weighings, if a visit that waits for approval is incomplete, or if the folder has a ticket or a settlement that yard.json doesn't know of.

## What's only tested
Nothing in this list is proved.
- Tests cover reading and timing the indicator's lines. They check that a truck which stands still gets a steady weight, and that a stall takes at most 0.35 s off the wait for a steady or an empty scale.
- They check that the options, lines, requests and answers are passed on, and that a request is refused if its truck may have driven off.
- They cover reading the clocks, which includes noticing a slow one, and timing an outage across a stalled save, a suspend or a clock that's set back.
- They cover finding the visits that a correction names, its refusals, its preview and which reason holds it. Drawn yards are compared with a model that forgets no visit, which also checks that no weighing is in two tickets or settlements.
- They check a finished correction's order of weighings, number, plate and job, which are proved of the joining step but not of the whole command. They also check that its record is in order and has nothing extra.
- They cover a repeat under a corrected plate or after the attendant has closed its visit, the wording of answers, tickets, lists and the log, and the names of files.
- They cover `init`, a `run` where there's no yard, and noticing that the folder has gone.
- They check that yard.json stays small, and that it reads back as it was written. Everything that outlasts a restart depends on that.

The tests use simulated kills, power cuts and disk faults, and a real pseudo-terminal, socket and disk. The program hasn't met a physical indicator.

## Finding your way in the code
Start with src/yard.stet, which has the yard's rules, and src/recorder.stet, which is the loop around them. Most claims are beside the code, and src/promises.stet has the proofs about long stories. A module's tests are beside it, src/scenes/ has the whole program's by subject, and test/ has scripts that run the built program. `stet test --scripts` runs them all.
