# yard
A truck scale recorder for a rubble yard with unreliable power. It picks steady weights from the scale's serial line, keeps each open visit on disk, and writes a ticket when the truck leaves. After a power cut it rebuilds the yard list, finishes pending tickets, and checks whether the last truck is still on the scale.

## Running it
Build it with `stet build`, and install tmp/main as `yard`. Have a service manager start the recorder at boot, and again whenever it exits. The machine needs a clock with a battery, and a journaling file system such as ext4.

Every command takes `-f FOLDER`, where the yard is kept.

| Command | What it does |
|-|-|
| `run --scale DEVICE` | Is the recorder. `run --help` has the line's speed and the tolerances |
| `arrive TRUCK JOB` | Weighs a truck in. The job is `dump`, `collect` or `both` |
| `reweigh TRUCK` | Weighs it between dumping and loading |
| `depart TRUCK` | Weighs it out, and writes its ticket in FOLDER/tickets |
| `list` | Shows the trucks inside and the visits for the attendant, even with the recorder down |
| `settle VISIT NOTE` | Closes a visit with no ticket, and files its weighings and the note in FOLDER/settled |
| `approve VISIT` | Tickets a complete visit that was held because its truck could have left and come back during a long outage |

If a weighing gets no answer, repeat the command before the truck moves. The exit code is 0 if it's recorded, even for a visit that goes to the attendant, 1 for a refusal or a failure, and 2 for a wrong command line.

The indicator has to send gross kilograms continuously, as lines like `ST,GS,+0012340kg` or just `12340`. To try it with a named pipe in place of a scale:

```sh
mkfifo scale
yard -f demo run --scale scale 2> recorder.log &
recorder=$!
sleep 1
load() { for i in $(seq 30); do echo $(($1 + i % 3 * 20 - 20)); sleep 0.1; done > scale; }

load 30000 & yard -f demo arrive AB12 both; wait $!; load 0
load 12000 & yard -f demo reweigh AB12; wait $!; load 0
yard -f demo list
load 28000 & yard -f demo depart AB12; wait $!
cat demo/tickets/000001.txt
kill $recorder
```

## What's proved
- A steady weight is within `--wobble` of every one of at least five consecutive readings, which lasted `--steady-for`.
- Every ticket has all the weighings that its job needs, and each load is the exact difference between one and the next. That's checked again when a saved ticket is read.
- A departure's ticket has the weighings of that truck's open visit and the departure, and no others. Any departure with no ticket goes to the attendant, and so does a visit that a new arrival cuts short.
- A complete visit gets the next ticket number, unless it's overdue, spans a long outage, or has a load that's zero or goes the wrong way.
- After a weighing, no other is recorded until the scale is found empty. The one exception needs a gap in the readings, a weight over 400 kg different, and another truck or stage.
- The yard is saved before a new weighing is confirmed or a ticket's file is written, and a ticket stops being pending only after its file is written.

## What's only tested
Reading the indicator's lines, timing an empty scale, a gap, an outage or an overdue visit, and the wording of tickets and lists. So is recovery: that a restart loses no confirmed weighing, records no truck twice and repeats no ticket number. The tests in src/ do that with simulated kills, power cuts and disk faults, and those in test/ use a real pseudo-terminal, socket and signals. It hasn't met a physical indicator.
