# Notes

## Rules that must always hold
1. No ship is in two places at once, however late she is.
2. No ship needs more than her top speed, however late she is.
3. A skipped call, "discharge only" or not, or a call of a canceled sailing, is never an origin, a destination or a transfer.
4. Cargo changes ships or services only at a hub, and always has that hub's handling time, by the times on the sheets.
5. Transit hours are the hours that really pass, across the date line and clock changes too.
6. The sheets in a folder all come from one run. A file of mine that's there at the run's last check is never removed. The name `.sailings` is the program's own.
7. A `delay` or a `hold` moves only its own call and that ship's later ones, never earlier than they're due, and no later than the rules on lateness require. A `skip` skips just the one call that it names.
8. A connection is never left out in favor of one whose cargo is due sooner.
9. The program has no access beyond the plan and the `--out` folder.
10. At an `hourly` port, every carried call arrives on a whole hour of that port's clock.
11. No call is earlier than it's due.
12. Every direct sailing that the rules allow is listed.

## Other rules
- `--from` and `--to` are both included, and each port goes by its own calendar. A call is listed if any of its stay is in the period, and a sailing if it departs in it.
- Skipped and canceled calls stay on the ship's and the port's sheets, marked, with the time that they were due. No call or voyage is renumbered. Calls are in order of time, so a skipped one may come before the delayed call that it follows.
- A skip brings no call forward. The later calls keep their berth windows, and the ship sails slower.
- With no `distance` line, a ship is counted as sailing past each port that it skips, even for a whole turn. If it's too slow for those miles, the refusal says that they were added up, and names the `distance` line that would give the direct miles, with the port that it leaves first.
- A voyage with every call skipped, its "discharge only" call too if it has one, counts for nothing in a ship's miles or cargo, unless it's on the service of the last call that she made. Its calls still show as skipped.
- A call is *due* at its berth window plus its own `delay`. A ship that leaves after her window's end sails at her recovery speed to the next call that she makes, on any voyage or service. That passage is rounded up to a whole minute, and takes one at least. Other ships don't wait.
- She arrives when she gets there, or when the call is due if that's later, and her stay keeps its length in real hours. Before any rounding, she arrives no further past her window's opening than she left late, unless the call is due later, and sails faster if that needs it. If it needs more than her top speed, she sails at top speed, with that passage rounded up in the same way.
- At an `hourly` port, an arrival that this puts past due moves to the nearest whole hour, and half past goes up. If that hour isn't after the call is due, she arrives when it's due, and the call isn't carried. If she can't be there by that time at her top speed, she takes the next whole hour instead. Her next call is worked out from the new departure. A call that isn't carried keeps its time to the minute, so its own `delay` may spare it the wait for the hour.
- A whole hour is a moment at which the port's clock shows :00, so one that happens twice counts both times. The nearest goes by real time, which only matters as the clocks change at an odd time or by part of an hour.
- A leg is refused only if she couldn't be there when due even by leaving at her window's end. The refusal gives that time as the one at which she leaves, and the speed that she'd need from then.
- A `hold` moves a call's departure, on top of any lateness, but not its arrival or cargo deadline. A hold of `0h`, or on a call that isn't made, changes nothing. Skipped and canceled calls neither take lateness nor pass on their own.
- A call that's pushed past due is *carried*. Its remark counts from its berth window and names the cause, which is the latest earlier call that she made that was held, or was delayed and not carried. The cause has its call's number if the loop has that port more than once, or if it's a "discharge only" call. Remarks come in this order: replaces, late, held, discharge only.
- A ship's sheet keeps each voyage's calls together, and places a voyage by the first listed call that she makes, so that they're in the order in which she sails them. A voyage with no such call goes by its earliest listed one.
- If a ship's next turn is canceled or given to another ship, its voyage gets one more call, at the loop's first port, marked "discharge only". That call has the next turn's berth window, so a replacement may be in port at the same time. A canceled voyage has no such call.
- A `skip`, a `delay` or a `hold` for a "discharge only" call that the voyage doesn't have is a mistake, reported with its line's number. That's judged on the whole plan, whatever the period and the order of its lines.
- A wrong call number at a loop's first port is told the "discharge only" call's number too, whether or not that voyage has one. A line with no number, for a port that its loop has twice, is told only the loop's own calls.
- A cargo deadline is the ship's arrival at the port of loading, less that port's cutoff.
- A hub's handling time runs from the inbound ship's arrival to the outbound ship's departure.
- Cargo stays aboard from one voyage into the ship's next on the same loop, but not past a "discharge only" call. A sailing shows the voyage on which it's loaded.
- Cargo also stays aboard to a ship's next call if that's on another service, at the first port of the loop that she's leaving. It comes off there. It never stays past a "discharge only" call that she makes, and passes one that she skips only if that next call's window opens before the skipped one's. If she skips it on her way to the same service, she sails empty.
- With no `distance` line, a loop's last leg gives the miles from its last call to another service's call at its first port, whatever she skips between them. Two such calls at one port are 0 miles apart. The same goes for each stretch of added-up miles.
- A direct sailing runs from the ship's last call at the origin to its first at the destination.
- A port-to-port table has every direct sailing. One with transfers is left out only if another leaves as late, arrives as early, has as few transfers and has a cargo deadline as late. That other one keeps to the limits, and may leave after the period. Of several that tie on all four, one is listed.
- A sailing may come back to its origin to change ships, if that's a hub. So cargo that's too late for a ship with a long stay can go out on another, and be back before the first one leaves.
- A ship takes her voyages in order of the berth window of each one's first call that she makes, whatever the delays, and finishes one before she joins another. If those windows open together, the service that's first in the plan goes first, and then the lower voyage number.
- A loop may have more ships than weeks. The spare time goes to the homeward leg.
- A service starts on the weekday of its first call. A ship is taken to be wherever its first call is.
- On the first voyage, a leg reaches a window in real time, or if it would have had the next port's clock stayed as it was when she left. That goes for the homeward leg too, and so for the number of ships that a loop needs. It never reaches one that opened before she left, and her top speed is checked in real hours.
- A berth time that the clocks jump over means the moment of the jump. One that happens twice means the first. Cutoffs, handling times, delays and holds are real hours.
- Transit hours are shown as hours:minutes. The speed that a leg needs is rounded up to a tenth of a knot.
- Ships are checked from each service's first voyage until past the period, by `--max-days` or by the longest loop and a day, whichever is more. A loop counts once more for each turn in a row that skips every call. The check then goes on until every voyage that has begun has been joined by its ship, going by berth windows. A conflict anywhere in that time refuses the plan, and only the first is reported. An exception for a later voyage gets a note on standard error.
- Berths aren't checked, so any number of ships may be in a port at once.
- Dates are in the years 1973 to 2999, and a plan is refused if lateness takes a ship past the year 9999. A leg is at most 99,999 nm, a speed is 1 to 99.9 kn, and a length of time is under 10,000 hours. `--max-transfers` is at most 9, and `--max-days` 999.
- The `--out` folder's parent has to exist, and the folder can't be a link. Its `.sailings` file lists the sheets that the next run replaces, even if someone has edited them. The new folder has the old one's permissions less the umask, so a group may lose its right to write there.
