# Reviews

## 2027-01-08, at 4b554a5
Two bugs, both in rare situations, and none in fixing a plate in the yard. Everything below was seen on the built program, with a pseudo-terminal for the scale and `--steady-for 1s`. Trucks drive off between weighings unless it says otherwise.

### Bugs
**1. Confirmed weighings are lost if the folder is replaced under a running recorder.**
- Input: Start the recorder on folder `y`, and `arrive A dump` at 30,000 kg. Leave it running, rename `y` to `old`, and put a copy of its files at `y`, as in restoring a backup. Commands now say "can't reach the recorder", so start a recorder on `y`, with the same scale. `arrive B dump` at 20,000 kg and `arrive C dump` at 25,000 kg are confirmed as visits 2 and 3. Leave the scale empty for a minute and `list`. Kill both recorders, as a power cut would, start one, and `depart B` at 9,000 kg.
- Right answer: B and C stay on the list and B gets a ticket for 11,000 kg, or else they're never confirmed. A confirmed weighing is never lost (NOTES.md, rule 5), and a second recorder is normally refused.
- What it did: Both recorders ran with no warning. `list` showed A, B and C, and 34 seconds later only A. After the restart B was told "No ticket, see the attendant: not weighed on arrival", and visit number 2 was given out again.

**2. A correction tickets a first release's visit that had time for a round trip, if the truck departed after the upgrade.**
- Input: Use `--round-trip 2m` throughout. On the first release (ef77526), `arrive A dump` at 30,000 kg. Restart it, wait 125 seconds, restart it again, and `reweigh A` at 12,000 kg. Start this release in its place. `depart A` at 28,000 kg is held for its extra weighing. Then `correct 1 --job both --note n`.
- Right answer: "Needs approval: may be two trips." README.md holds a visit that's from the first release and has consecutive weighings more than `--round-trip` apart. This truck could also have left in one outage and come back in the next (rule 11). That is the answer if it departs just before the upgrade.
- What it did: "Visit 1: A corrected. Ticket 1: 18,000 kg of rubble and 16,000 kg of stone."

### For the owner to decide
These could hurt a user, though they may be as intended. The worst is first.
1. **A scale that has plainly lost its zero still gives tickets.** A arrives to dump at 30,000 kg. The indicator zeroes itself after a power cut with a 9,000 kg truck on it, and so reads -9,000 kg once it's empty. A departs at a true 12,000 kg, read as 3,000, and is ticketed for 27,000 kg of rubble instead of 18,000. Neither the answer nor the log warns of it. Should weighing wait until the scale reads zero again?
2. **An uncorrected departure puts two trips on one ticket.** AB12 arrives at 30,000 kg and its departure is typed as AB13. It's back at 25,000 kg, typed as AB21. Fixing that plate is refused, since visit 1 is open. `depart AB12` at 12,000 kg then gets a ticket for 18,000 kg, for a trip that carried 13,000.
3. **A weighing typed under another truck's plate counts as that truck's,** and parts its outages too. With A and B inside for both jobs, B's `reweigh` was typed as A between two outages that spanned a round trip. A got an automatic ticket with B's weight in it.
4. **Settling the visit that blocks a plate can cost the ticket for good.** After `arrive AB21 both` and `reweigh AB12`, fixing visit 1 is refused: "AB12's visit 2 is still open". README.md said to correct or settle that one first. After `settle 2`, the fix and every join are refused. Joining 1 and 2 after the departure works, and README.md now says so. Should the refusal say so too?
5. **The old plate isn't free for the very next truck.** AB21 arrives to collect at 9,000 kg and is corrected to AB12. After 15 seconds of empty scale, the real AB21 arrives to collect at 9,300 kg. It's told "Already recorded", with exit code 0, and later gets no ticket. That's within the bounds for a repeat, but a fleet's trucks have like plates and weights, and come together.
6. **A waiting request can get the next truck's weight** if the scale never reads under 400 kg between them. `arrive A dump`, given while 30,000 kg was rocking, recorded the steady 18,000 kg that followed.
7. **Stopping `settle` or `correct` doesn't withdraw it,** as it does a weighing. Each was stopped while the recorder was stalled, and was carried out when it resumed.
8. **The documented gaps in repeats are real.** A standing truck was recorded twice after 32 seconds of zeros, and after six under the middle one of its three plates. A departure at the same weight after an outage longer than `--round-trip` was told of the earlier ticket, and left nothing for the attendant.

### Also tried, with no bug found
- Plates: swapped by way of a spare, fixed between two outages, fixed after cutting another visit short, and 40 fixes to one plate at once. In 200 kills during fixes, no confirmed plate or note was lost.
- Input: plates of 32 and 33 characters, odd visit numbers, and notes that are blank, 131,000 bytes long or not UTF-8. A note's newlines and control characters reach the ticket as typed.
- The scale: 399, 400 and 9,999,999 kg, net and decimal lines, a line every 1.5 seconds, a device whose link and folder appear late or are replaced, and README.md's demo.
- Files: a yard.json that's old, empty, cut short or doubled, a second recorder, a linked folder, and several time zones. It refuses, and says why, a link that leads out of the folder and a folder's path of 120 bytes.
- Size: 50,000 open visits, 200,000 ticket files and ticket 1,000,000 caused no delay to speak of.

Real power cuts, changes to the clock and a physical indicator weren't tried.

### What's called proved
Two slips were made together in a scratch copy, and all 206 claims were still proved. One gave every finished correction the plate ZZ and ignored `--job`. The other reversed the rule that holds a first release's visit. README.md called both of those rules proved, and now says which part is only tested.

## 2027-01-08, a second review, at c926890
One bug, which only touches a visit that's open during an upgrade from the first release. This review looked where the first didn't: at the clock, failing and slow disks, upgrades, the options and the socket. The setup is the same. The clock was changed by shifting the time that the built program reads, and disk faults were injected with strace. The first review's bugs weren't tried again, and the code hasn't changed since.

### Bugs
**1. A first release's visit gets an automatic ticket, though it had time for a round trip before its middle weighing.** This is akin to the first review's bug 2, but there's no correction in it, and no attendant sees the visit.
- Input: Use `--round-trip 2m` throughout. On the first release (ef77526), `arrive A both` at 30,000 kg. Restart it, wait 125 seconds, restart it again, and `reweigh A` at 12,000 kg. Start this release in its place, and `depart A` at 28,000 kg.
- Right answer: "No ticket, see the attendant: may have left and come back during an outage." The truck could have left in one outage and come back in the next (NOTES.md, rule 7), and such a visit "gets no benefit of the doubt". That is the answer if the upgrade comes just before the `reweigh`. NOTES.md goes on to speak only of an outage after the last weighing, but rule 7 makes no exception.
- What it did: "Visit 1: A departed at 28,000 kg. Ticket 1: 18,000 kg of rubble and 16,000 kg of stone."

### For the owner to decide
These could hurt a user, though they may be as intended. The worst is first.
1. **A missing folder silently becomes a new yard,** as it would if its disk weren't mounted after a power cut. With ticket 1 issued and B inside, the recorder was killed, the folder moved away, and the recorder started again. It logged only "trucks still in the yard: 0". B was told "not weighed on arrival", and the next truck got a second ticket 1. Should a new yard have to be asked for?
2. **A steady but wrong weight can't be taken back.** A arrives to dump at 30,000 kg, and `depart A` is given with half of it on the scale, at 6,000 kg. It's ticketed for 24,000 kg. Pulled forward to 12,000 kg, it's told to "drive off and on again", which makes a second visit, and `correct` and `settle` both refuse the first. Following that advice after a `reweigh` leaves a visit with an extra weighing, which can never be ticketed.
3. **A clock that stops while the power is off hides the whole outage.** With `--round-trip 2m`, the recorder was down for 130 seconds, and its clock went on from where it had stopped. The open visit got an automatic ticket, with no warning. README.md asks for a clock with a battery, but a machine without one may restore its last saved time in just this way.
4. **A truck that stands on the scale unweighed leaves no trace.** A arrives to dump at 30,000 kg. The scale then holds a steady 12,000 kg and a steady 25,000 kg, as it leaves and comes back with no command given. `depart A` at 12,000 kg is ticketed for 18,000 kg, for a trip that carried 13,000. README.md names this gap. Should a steady weight that nobody asked for be logged or listed?
5. **Wobble can be ticketed as a load.** A truck that arrived to dump at 30,020 kg and left undumped at 30,000 kg got a ticket for 20 kg of rubble. One that came for both and loaded nothing got 20 kg of stone, where the attendant should have seen it. That's within `--wobble`. Should there be a smallest load?
6. **The gap in archiving is real.** With every ticket archived and an older yard.json restored, the recorder started without a warning. A's arrival, already on ticket 1 for 18,000 kg, went on a second ticket 1 for 21,000 kg.
7. **Setting the clock back lengthens `--max-stay`.** An overdue visit left the attendant's list when the running recorder's clock was set back, and then got an automatic ticket.
8. **The recorder can stay up while it can't weigh,** so a service manager won't restart it. That happened when its socket was deleted, and when its named pipe was deleted and made again. Commands failed, and nothing was logged.

### Also tried, with no bug found
- The clock: starts in 1970 and 2166, putting it right with trucks inside, eight swings of 57 years in one run, setting it back before a new yard's first reading, and jumps either way while a request waits.
- The disk: 40 runs with a kill or an error at a chosen sync or rename, from a restart to the end of a corrected truck's departure. Asking again always gave one ticket, with its note. Syncs of 0.25 and 1.2 seconds, and a file or an outward link in place of tickets/, gave refusals at worst.
- Upgrades from each of the six earlier releases, with trucks inside, held and on the scale, and then a repeat, a new plate and a join. README.md says that earlier releases can't read this one's yard.json, but the last one (bdd69eb) can.
- The command line: the largest and fractional durations through a restart, options with their values left out, notes that begin with a dash, and odd folder names. A folder named `@y` is refused, and so is a link to the scale that's kept inside the folder. Both are logged.
- The scale: overloads, pounds, tonnes, lines that are too long, parity bits, a weight that's always marked as moving, and a plain file in its place.
- The socket: malformed and deeply nested requests, and times in the years 1 and 9999. A truck was weighed as fast as ever amid 590,000 other requests, after which the recorder held 3 MB and 11 open files.

Real power cuts, another user's access to the socket and a physical indicator weren't tried. What's called proved wasn't checked again.
