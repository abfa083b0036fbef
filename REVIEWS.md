# Reviews

## 2027-01-08, at 4b554a5
Two bugs, both in rare situations, and none in fixing a plate in the yard. Everything below was seen on the built program, with a pseudo-terminal for the scale and `--steady-for 1s`. Trucks drive off between weighings unless it says otherwise.

### Bugs
**1. Confirmed weighings are lost if the folder is replaced under a running recorder.**
- Input: Start the recorder on folder `y`, and `arrive A dump` at 30,000 kg. Leave it running, rename `y` to `old`, and put a copy of its files at `y`, as in restoring a backup. Commands now say "can't reach the recorder", so start a recorder on `y`, with the same scale. `arrive B dump` at 20,000 kg and `arrive C dump` at 25,000 kg are confirmed as visits 2 and 3. Leave the scale empty for a minute and `list`. Kill both recorders, as a power cut would, start one, and `depart B` at 9,000 kg.
- Right answer: B and C stay on the list and B gets a ticket for 11,000 kg, or else they're never confirmed. A confirmed weighing is never lost (NOTES.md, rule 5), and a second recorder is normally refused.
- What it did: Both recorders ran with no warning. `list` showed A, B and C, and 34 seconds later only A. After the restart B was told "No ticket, see the attendant: not weighed on arrival", and visit number 2 was given out again.

**2. A correction tickets a first release's visit that had time for a round trip, if the truck departed after the upgrade.**
- Input: Use `--round-trip 2m` throughout. On the first release (ef77526), `arrive A dump` at 30,000 kg. Restart it, wait 125 seconds, restart it again, and `reweigh A` at 12,000 kg. Start this release in its place. `depart A` at 28,000 kg is held for its extra weighing. Then `correct 1 --job both --note n`.
- Right answer: "Needs approval: may be two trips." README.md holds a visit that's from the first release and has consecutive weighings more than `--round-trip` apart. This truck could also have left in one outage and come back in the next (rule 11). That is the answer if it departs just before the upgrade.
- What it did: "Visit 1: A corrected. Ticket 1: 18,000 kg of rubble and 16,000 kg of stone."

### For the owner to decide
These could hurt a user, though they may be as intended. The worst is first.
1. **A scale that has plainly lost its zero still gives tickets.** A arrives to dump at 30,000 kg. The indicator zeroes itself after a power cut with a 9,000 kg truck on it, and so reads -9,000 kg once it's empty. A departs at a true 12,000 kg, read as 3,000, and is ticketed for 27,000 kg of rubble instead of 18,000. Neither the answer nor the log warns of it. Should weighing wait until the scale reads zero again?
2. **An uncorrected departure puts two trips on one ticket.** AB12 arrives at 30,000 kg and its departure is typed as AB13. It's back at 25,000 kg, typed as AB21. Fixing that plate is refused, since visit 1 is open. `depart AB12` at 12,000 kg then gets a ticket for 18,000 kg, for a trip that carried 13,000.
3. **A weighing typed under another truck's plate counts as that truck's,** and parts its outages too. With A and B inside for both jobs, B's `reweigh` was typed as A between two outages that spanned a round trip. A got an automatic ticket with B's weight in it.
4. **Settling the visit that blocks a plate can cost the ticket for good.** After `arrive AB21 both` and `reweigh AB12`, fixing visit 1 is refused: "AB12's visit 2 is still open". README.md said to correct or settle that one first. After `settle 2`, the fix and every join are refused. Joining 1 and 2 after the departure works, and README.md now says so. Should the refusal say so too?
5. **The old plate isn't free for the very next truck.** AB21 arrives to collect at 9,000 kg and is corrected to AB12. After 15 seconds of empty scale, the real AB21 arrives to collect at 9,300 kg. It's told "Already recorded", with exit code 0, and later gets no ticket. That's within the bounds for a repeat, but a fleet's trucks have like plates and weights, and come together.
6. **A waiting request can get the next truck's weight** if the scale never reads under 400 kg between them. `arrive A dump`, given while 30,000 kg was rocking, recorded the steady 18,000 kg that followed.
7. **Stopping `settle` or `correct` doesn't withdraw it,** as it does a weighing. Each was stopped while the recorder was stalled, and was carried out when it resumed.
8. **The documented gaps in repeats are real.** A standing truck was recorded twice after 32 seconds of zeros, and after six under the middle one of its three plates. A departure at the same weight after an outage longer than `--round-trip` was told of the earlier ticket, and left nothing for the attendant.

### Also tried, with no bug found
- Plates: swapped by way of a spare, fixed between two outages, fixed after cutting another visit short, and 40 fixes to one plate at once. In 200 kills during fixes, no confirmed plate or note was lost.
- Input: plates of 32 and 33 characters, odd visit numbers, and notes that are blank, 131,000 bytes long or not UTF-8. A note's newlines and control characters reach the ticket as typed.
- The scale: 399, 400 and 9,999,999 kg, net and decimal lines, a line every 1.5 seconds, a device whose link and folder appear late or are replaced, and README.md's demo.
- Files: a yard.json that's old, empty, cut short or doubled, a second recorder, a linked folder, and several time zones. It refuses, and says why, a link that leads out of the folder and a folder's path of 120 bytes.
- Size: 50,000 open visits, 200,000 ticket files and ticket 1,000,000 caused no delay to speak of.

Real power cuts, changes to the clock and a physical indicator weren't tried.

### What's called proved
Two slips were made together in a scratch copy, and all 206 claims were still proved. One gave every finished correction the plate ZZ and ignored `--job`. The other reversed the rule that holds a first release's visit. README.md called both of those rules proved, and now says which part is only tested.
