# Notes

## Open questions
- **When does a hub's handling time start and end?** It's counted from the inbound ship's arrival to the outbound ship's departure. A line that counts from the end of discharge needs a longer time in its plan.
- **What is a cargo deadline counted from?** The ship's arrival at the port of loading, less that port's cutoff.
- **Does a skipped port bring the later calls forward?** No. They keep their berth windows, and the ship sails slower.

## Rules that must always hold
1. No ship is in two places at once.
2. No ship needs more than its top speed.
3. A skipped call, or a call of a canceled sailing, is never an origin, a destination or a transfer.
4. Cargo changes ships only at a hub, and always has that hub's handling time.
5. Transit hours are the hours that really pass, across the date line and clock changes too.
6. The sheets in a folder all come from one run, and writing them never destroys a file of mine.
