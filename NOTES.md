# Notes

## Open questions
None.

## What must always hold
1. A truck that stays on the scale is recorded once, even through a restart. Even if zeros make the scale seem empty, a repeat within README.md's bounds adds no weighing, visit or ticket, whenever the power goes.
2. Only a steady weight is recorded, and none while the scale has lost its zero, whenever the power goes.
3. Once the scale has been found empty, and until it loses its zero, a weighing for another plate, command or job is recorded as soon as it's steady. The plate that the latest weighing has been corrected to isn't another plate.
4. Every load is the exact difference between two consecutive weighings of one visit, and no weighing is ever in two tickets or settlements.
5. A visit that's missing a weighing goes to the attendant, and gets no ticket.
6. Only `approve` tickets a visit that's in doubt or waiting for approval, however it's corrected. A visit is in doubt if its truck could have left during one outage and come back during the same or a later one, if it was open when the recorder started with its clock a second or more behind the saved yard's, or if an upgrade has put it in doubt.
7. Every complete visit gets one ticket, which needs no approval unless the visit is in doubt or a correction holds it. No two tickets share a number.
8. Whenever the power goes, a weighing or a correction that was confirmed is kept, and a correction has happened wholly or not at all.
9. A correction never invents, alters or loses a weighing. The visit's ticket or settlement always shows the plate that was first typed, and every correction's note.
10. A recorder never starts a yard afresh, or writes over one that has taken the place of its own.
11. A yard whose lists are kept clear is no slower after a year's trucks.

## Other rules
### The scale
- A reading under 400 kg isn't a truck. The scale is empty after a second of those, or five seconds after a restart or a silence, since an indicator may send zeros as it starts.
- A silence is over two seconds with no good reading. A reading of -400 kg or less isn't a good one.
- In a run of readings under 400 kg, or of -400 kg or less, a break is any other line, a wait of over two seconds, a stall or a restart.
- If the recorder stalls for over 0.35 s, as in a slow save, the wait for a steady or an empty scale starts again. The lines that came meanwhile count as heard when the stall ends, so a silence that began during it seems shorter.
- A lost zero refuses every weighing, even a repeat or one that's waiting, and is the reason that's given even if the scale is also silent or has no truck on it. The log says when it begins and ends.

### Requests and repeats
- A plate is 1 to 32 ASCII letters, digits or hyphens. Case doesn't matter, but hyphens do.
- A request waits up to 20 seconds for a steady weight. It's refused at once if a reading shows no truck, or after two seconds if the scale is silent or the recorder stalls. All of that counts from when the command was given, however late the recorder reads it. Stopping the command withdraws it.
- After a restart or a silence, a weight within 400 kg of the last weighing is taken for the same truck.
- A repeat exits with 0, and is known under the typed plate and the latest corrected one, but not those in between. "Last seen on the scale" gives the typed plate.
- Once its visit has been approved or settled, a repeat gives the weighing and then only "The attendant has closed this visit." If the visit has been corrected since that weighing, that's "The attendant has corrected this visit.", whatever the attendant does next.

### Visits
- A visit also goes to the attendant if it has more weighings than its job needs, or if a load is zero or goes the wrong way.
- A truck that weighs again with no arrival stays on the yard list, and goes to the attendant when it departs or is overdue.
- A visit is overdue if the clock is more than `--max-stay` (four hours by default) after its first weighing, or that far before it, even through a power cut. It's then on the attendant's list, but stays open until its truck is weighed again. That splits it in two, and `approve` refuses both halves.
- A visit that's cut short by an arrival, or split by `--max-stay`, ends just before the weighing that begins the next one.

### Outages and the clock
- An outage ends at the next good reading.
- A stall of over two seconds is a silence, and so an outage. If the clock jumps forward by a second or more, as after a suspend, that's a stall of the same length.
- Setting the clock back by a second or more while the recorder runs doesn't change how long an outage is taken to be. Weighings keep the times that they were given.
- Doubt from a start with a slow clock doesn't touch later arrivals, and later outages still count in full. Putting the clock right clears no doubt, and is a jump forward like any other.

### Corrections
- A correction needs the recorder, but no truck on the scale. It's refused if a visit isn't open or held, or is named twice, if the plates differ and there's no `--truck`, or if it would change nothing. A preview gives the same refusal, or the same answer after "Preview. ".
- A finished visit takes the lowest number, and has its weighings in the order of recording, whatever the clock said. `--job` sets its arrival's job. It's refused if it lacks a weighing, has one too many or out of order, or has a load that's zero or goes the wrong way.
- It's also refused if another visit under its plate is still open from before these weighings, even an overdue one, or has a weighing between the first and last of them, even if that has been archived. A visit that lies wholly inside an ended one under the same plate can be corrected, since the outer one may have the wrong plate.
- It's held as `may be two trips` if any of these holds:
  - One of the visits is in doubt, even from after the truck really left, or had ended before the last of the weighings.
  - The first and last weighings are more than the recorder's present `--max-stay` apart, either way.
  - It joins visits, and one began under a release from before `correct`.
  - It's from the first release, and has consecutive weighings more than `--round-trip` apart.
- Otherwise, a job that's changed from `both` is held as `may have missed its middle weighing`. A held visit can be settled or corrected again. It then keeps its reason, even if it's given a middle weighing, unless it now `may be two trips`.
- A truck that's still in the yard keeps its visit's number, outages, doubt and time in the yard under a new plate, and the old plate is free. A visit that its mistyped arrival cut short stays with the attendant. An overdue visit can't stay open in this way.
- It can't be given a plate that has another open visit, even an overdue one, since one of them would be lost (rule 8). Two swapped plates are put right by way of a spare one. Nor can it be given a plate that has been weighed on another visit since its own began, since it would be missing its departure (rule 5).
- A ticket or a settlement shows the number, plate and job that each visit was first recorded with, and each correction's time and note. Those from before a join go visit by visit, from the lowest number.

### The folder and upgrades
- If a save fails, the recorder exits with 1. It won't start if yard.json is damaged.
- Within five seconds of its folder going, even if it's idle, the recorder logs why and exits with 1, unless a call to the disk holds it up. A folder has been moved if one above it has, or if a link on the way to it now leads elsewhere. Leaving a link to it in its old place makes no difference.
- `init` is also refused while a recorder is using the folder. It counts only the files that are named as tickets or settlements are, and leaves any others alone.
- A first release's open visit is taken to have had an outage just after its last weighing.
- The weighings from before `correct` come before all later ones, whatever their times, and a single visit keeps its own order. A correction can't see the visits that those releases ticketed or settled.
- A weighing that an earlier release forgot at the first empty scale has no repeat, so asking again records a new one.
