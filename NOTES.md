# Notes

## Open questions
None.

## What must always hold
1. A truck that stays on the scale is recorded once, even through a restart. Even if zeros make the scale seem empty, a repeat within README.md's bounds adds no weighing, visit or ticket, whenever the power goes.
2. Only a steady weight is recorded, and none while the scale has lost its zero, whenever the power goes.
3. Once the scale has been found empty, and until it loses its zero, a weighing for another plate, command or job is recorded as soon as it's steady. The plate that the latest weighing has been corrected to isn't another plate.
4. Every load is the exact difference between two consecutive weighings of one visit, and no weighing is ever in two tickets or settlements.
5. A visit that's missing a weighing goes to the attendant, and gets no ticket.
6. Only `approve` tickets a visit that's in doubt or waiting for approval, however it's corrected. A visit is in doubt if its truck could have left during one outage and come back during the same or a later one, if it was open when the recorder started with its clock a second or more behind the saved yard's, or if an upgrade has put it in doubt.
7. Every complete visit gets one ticket, which needs no approval unless the visit is in doubt or a correction holds it. No two tickets share a number.
8. Whenever the power goes, a weighing or a correction that was confirmed is kept, and a correction has happened wholly or not at all.
9. A correction never invents, alters or loses a weighing. The visit's ticket or settlement always shows the plate that was first typed, and every correction's note.
10. A recorder never starts a yard afresh, or writes over one that has taken the place of its own.
11. A yard whose lists are kept clear is no slower after a year's trucks.

## Other rules
- A reading under 400 kg isn't a truck. The scale is empty after a second of those, or five seconds after a restart or a silence, since an indicator may send zeros as it starts.
- A silence is over two seconds with no good reading. A reading of -400 kg or less isn't a good one.
- A lost zero is the reason that's given for a refusal, even if the scale is also silent or has no truck on it.
- If the recorder stalls for over 0.35 s, as in a slow save, the wait for a steady or an empty scale starts again. The lines that came meanwhile count as heard when the stall ends, so a silence that began during it seems shorter.
- After a restart or a silence, a weight within 400 kg of the last weighing is taken for the same truck.
- Until the scale is found empty or loses its zero, a repeat gets "Already recorded" however long the outage was.
- A visit also goes to the attendant if it has more weighings than its job needs, or if a load is zero or goes the wrong way.
- A visit is overdue if the clock is more than `--max-stay` (four hours by default) after its first weighing, or that far before it.
- A visit that's kept in past `--max-stay`, even by a power cut, splits in two. `approve` refuses both halves, so they have to be corrected or settled.
- An overdue visit is still open until its truck is weighed again, though it's on the attendant's list. So it stops a correction of later weighings, or of any open visit, to its plate, until it's settled or corrected.
- A truck that's still in the yard can't be given a plate that has another open visit, whichever began first, since one of them would be lost (rule 8). Two swapped plates are put right by way of a spare one.
- Nor can it be given a plate that has been weighed on another visit since its own began. That truck has left or arrived again, so this visit would be missing its departure (rule 5).
- A new plate changes nothing else about an open visit. Its outages, any doubt and its time in the yard still count, and a visit that its mistyped arrival cut short stays with the attendant.
- A visit that lies wholly inside an ended one under the same plate can be corrected, since the outer one may have the wrong plate.
- A joined visit shows its parts' earlier corrections visit by visit, from the lowest number.
- A visit that's cut short by an arrival, or split by `--max-stay`, ends just before the weighing that begins the next one.
- A correction goes by the `--max-stay` that the recorder has now. A visit that it holds keeps its reason when it's corrected again, even if it's given a middle weighing, unless it now `may be two trips`.
- An earlier release's weighings come before all of this one's, whatever their times. A single visit keeps its own order. A correction can't see the visits that an earlier release ticketed or settled.
- After several corrections, a repeat is known under the typed plate and the latest one, and not those in between. "Last seen on the scale" gives the typed plate.
- A truck that weighs again with no arrival stays on the yard list, and goes to the attendant when it departs or is overdue.
- A request waits up to 20 seconds for a steady weight. It's refused at once if a reading shows no truck, or after two seconds if the scale is silent or the recorder stalls. All of that counts from when the command was given, however late the recorder reads it. Stopping the command withdraws it.
- A plate is 1 to 32 ASCII letters, digits or hyphens. Case doesn't matter, but hyphens do.
- If a save fails, the recorder exits with 1. It won't start if yard.json is damaged, or is missing or older than a ticket or a settlement in the folder.
- A folder has been moved if one above it has, or if a link on the way to it now leads elsewhere. Leaving a link to it in its old place makes no difference.
- `init` is also refused while a recorder is using the folder. It counts only the files that are named as tickets or settlements are, and leaves any others alone.
- An outage ends at the next good reading. It's measured by the machine's clock, which has to keep time through a power cut.
- Setting the clock back by a second or more while the recorder runs doesn't change how long an outage is taken to be. Weighings keep the times that they were given.
- If the recorder starts with its clock behind the saved yard's, later outages still count in full. Putting the clock right is a jump forward like any other, so it counts against the trucks that are inside then.
- A stall of over two seconds is a silence, and so an outage. If the clock jumps forward by a second or more, as after a suspend, that's a stall of the same length.
- A visit saved by the first release, which kept no record of outages, gets no benefit of the doubt. It's taken to have had an outage just after its last weighing, as well as from each weighing to the next.
- If a yard was saved by a release that forgot a weighing as soon as the scale was found empty, a repeat of that forgotten weighing is recorded as a new one.
