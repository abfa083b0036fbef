# yard
A truck scale recorder for a rubble yard with unreliable power. It picks steady weights from the scale's serial line, keeps each open visit on disk, and writes a ticket when the truck leaves. After a power cut it rebuilds the yard list, finishes pending tickets, and checks whether the last truck is still on the scale.

## Running it
Build it with `stet build`, and install tmp/main as `yard`. Have a service manager start the recorder at boot, and again whenever it exits. The machine needs a clock with a battery, and a journaling file system such as ext4.

Every command takes `-f FOLDER`, where the yard is kept.

| Command | What it does |
|-|-|
| `run --scale DEVICE` | Is the recorder. `run --help` has the line's speed and the tolerances |
| `arrive TRUCK JOB` | Weighs a truck in. The job is `dump`, `collect` or `both` |
| `reweigh TRUCK` | Weighs it between dumping and loading |
| `depart TRUCK` | Weighs it out, and writes its ticket in FOLDER/tickets |
| `list` | Shows the trucks inside and the visits for the attendant, even with the recorder down |
| `settle VISIT NOTE` | Closes a visit with no ticket, and files its weighings and the note in FOLDER/settled |
| `approve VISIT` | Tickets a complete visit that was held because its truck could have left and come back during outages |

If a weighing gets no answer, repeat the command before the truck moves. The exit code is 0 if it's recorded, even for a visit that goes to the attendant, 1 for a refusal or a failure, and 2 for a wrong command line.

Every restart of the recorder and every silence of the scale is an outage, however short, and may be taken to start up to a minute early. Take the outages between two consecutive weighings of a visit. If more than `--round-trip` (30 minutes by default) passes from the start of the first to the end of the last, the truck could have left and come back unweighed, so its ticket waits for `approve`.

**Two trips can still be paired** on one ticket if the truck is quicker than `--round-trip`, or passes the scale unweighed while it's working.

The indicator has to send gross kilograms continuously, as lines like `ST,GS,+0012340kg` or just `12340`. To try it with a named pipe in place of a scale:

```sh
mkfifo scale
yard -f demo run --scale scale 2> recorder.log &
recorder=$!
sleep 1
load() { for i in $(seq 30); do echo $(($1 + i % 3 * 20 - 20)); sleep 0.1; done > scale; }

load 30000 & yard -f demo arrive AB12 both; wait $!; load 0
load 12000 & yard -f demo reweigh AB12; wait $!; load 0
yard -f demo list
load 28000 & yard -f demo depart AB12; wait $!
cat demo/tickets/000001.txt
kill $recorder
```

## What's proved
- A steady weight is within `--wobble` of every one of at least five consecutive readings, which lasted `--steady-for`.
- Every ticket has all the weighings that its job needs, and each load is the exact difference between one and the next. That's checked again when a saved ticket is read.
- A departure's ticket has the weighings of that truck's open visit and the departure, and no others. Any departure with no ticket goes to the attendant, and so does a visit that a new arrival cuts short.
- A complete visit gets the next ticket number, unless it's overdue, is in doubt after outages, or has a load that's zero or goes the wrong way.
- An outage that the recorder notices counts against every open visit. It puts one in doubt exactly when it ends more than `--round-trip` after the first since that truck's last weighing began. A visit in doubt gets no ticket until it's approved, and neither a middle weighing nor another truck's clears the doubt.
- After a weighing, no other is recorded until the scale is found empty. The one exception needs a gap in the readings, a weight over 400 kg different, and another truck or stage.
- The yard is saved before a new weighing is confirmed or a ticket's file is written, and a ticket stops being pending only after its file is written.

## What's only tested
Reading the indicator's lines, noticing and timing an outage, timing an empty scale or an overdue visit, and the wording of tickets and lists. So is recovery: that a restart loses no confirmed weighing and no outage, records no truck twice and repeats no ticket number. The tests in src/ do that with simulated kills, power cuts and disk faults, and those in test/ use a real pseudo-terminal, socket and signals. It hasn't met a physical indicator.
