# Notes

## Open questions
- **How is a truck identified?** SPEC.md doesn't say. Here the attendant, or a keypad's script, gives its plate and says whether it's arriving, weighing again or departing. On arrival it also says what it came for, since otherwise a skipped middle weighing can't be noticed.
- **What if a truck leaves and comes back during one power cut?** Both its departure and its next arrival are then missed, and nothing on the scale shows it. So a visit that was open through an outage longer than `--round-trip` keeps its weighings, but is ticketed only when the attendant approves it. The default of 30 minutes is a guess, and a truck that's quicker than the setting would be paired wrongly. The 4 hours of `--max-stay` are a guess too.
- **Which indicator does the yard have?** This assumes one that sends a line for each reading, in kilograms, on a serial port.
- **May the attendant type in a weight?** This assumes not, since every load has to come from two steady weighings. The attendant settles a visit with a note, and writes any ticket by hand.

## What must always hold
1. A truck that stays on the scale is recorded once, even through a restart.
2. Only a steady weight is recorded.
3. Every load is the exact difference between two consecutive weighings of one visit.
4. A visit that's missing a weighing goes to the attendant, and gets no ticket.
5. A weighing that was confirmed is never lost, whenever the power goes.
6. Every complete visit gets one ticket, and no two tickets share a number.

## Other rules
- A reading under 400 kg isn't a truck. The scale is empty after a second of those, or five seconds after a restart or a silence, since an indicator may send zeros as it starts.
- A silence is over two seconds with no good reading. A reading of -400 kg or less isn't a good one.
- After a restart or a silence, a weight within 400 kg of the last weighing is taken for the same truck.
- A visit also goes to the attendant if it has more weighings than its job needs, or if a load is zero or goes the wrong way.
- A visit is also overdue if the clock is more than `--max-stay` before its first weighing.
- A truck that weighs again with no arrival stays on the yard list, and goes to the attendant when it departs or is overdue.
- A request waits up to 20 seconds for a steady weight. It's refused at once if a reading shows no truck, or after two seconds if the scale is silent. Stopping the command withdraws it.
- A plate is 1 to 32 ASCII letters, digits or hyphens. Case doesn't matter, but hyphens do.
- If a save fails, the recorder exits with 1. It won't start if yard.json is damaged, or if the next ticket's file already exists.
- An outage is any time with no good readings. It's measured by the machine's clock, which has to keep time through a power cut, and may be overestimated by up to a minute.
