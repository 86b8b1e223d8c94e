# Notes

README.md defines the words that are used here.

## Rules that must always hold
1. No ship is in two places at once, or needs more than her top speed, however late she is.
2. A skipped call, "discharge only" or not, or a call of a canceled sailing, is never an origin, a destination or a transfer.
3. Cargo changes ships or services only at a hub, and always has that hub's handling time, by the times on the sheets.
4. Transit hours are the hours that really pass, across the date line and clock changes too.
5. No call is earlier than it's due, or later than the rules on lateness require. A `delay` or a `hold` moves only its own call and that ship's later ones, and a `skip` skips just the one call that it names.
6. At an `hourly` port, every carried call arrives on a whole hour of that port's clock.
7. Every direct sailing that the rules allow is listed, and a connection is never left out in favor of one whose cargo deadline is sooner.
8. The sheets in a folder all come from one run. A user's file that's there at the run's last check is never removed.
9. The program has no access beyond the plan and the `--out` folder.

## Other rules

### Loops and voyages
- A service starts on the weekday of its first call. A ship is taken to be wherever her first call is.
- A loop may have more ships than weeks. The spare time goes to the homeward leg.
- The first voyage's allowance for clock changes covers its homeward leg too, and so the number of ships that a loop needs. It never reaches a window that opened before she left.
- A berth time that the clocks jump over means the moment of the jump. One that happens twice means the first. Cutoffs, handling times, delays, holds and the length of a late ship's stay are real hours.
- A ship takes her voyages in order of the berth window of each one's first call that she makes, whatever the delays, and finishes one before she joins another. If those windows open together, the service that's first in the plan goes first, and then the lower voyage number.
- Berths aren't checked, so any number of ships may be in a port at once.

### The "discharge only" call
- It has the next turn's berth window, so a replacement may be in port at the same time. A canceled voyage has no such call.
- A ship that skips it on her way to the same service sails empty.
- A line for such a call that the voyage doesn't have is reported with its line's number. That's judged on the whole plan, whatever the period and the order of its lines.
- A wrong call number at a loop's first port is told this call's number too, whether or not that voyage has one. A line with no number, for a port that its loop has twice, is told only the loop's own calls.

### Miles
- Added-up miles take a ship past each port that she skips, even for a whole turn.
- The last leg gives the miles from a loop's last call to another service's call at its first port, whatever she skips between them. That goes for each stretch of added-up miles too, as does the rule that two such calls at one port are 0 miles apart.

### Lateness
- A late ship's passage, at her recovery speed or her top speed, is rounded up to a whole minute, and takes one at least.
- The limit on how far past its window she arrives applies before any rounding to the hour.
- A whole hour is a moment at which the port's clock shows :00, so one that happens twice counts both times. The nearest goes by real time, which only matters as the clocks change at an odd time or by part of an hour.
- A `hold` comes on top of any lateness. One of `0h`, or on a call that isn't made, has no effect. Skipped and canceled calls neither take lateness nor pass on their own.

### Refusals and limits
- Ships are checked from each service's first voyage until past the period, by `--max-days` or by the longest loop and a day, whichever is more. A loop counts once more for each turn in a row that skips all of the loop's own calls. The check then goes on until every voyage that has begun has been joined by its ship, going by berth windows. A conflict anywhere in that time refuses the plan, and only the first is reported. An exception for a later voyage gets a note on standard error.
- The refusal of a leg has the ship leave at her window's end, and gives the speed that she'd need from then. If the miles were added up, it says so. The `distance` line that it names has the port that she leaves first.
- Dates are in the years 1973 to 2999, and a plan is refused if lateness takes a ship past the year 9999. A leg is at most 99,999 nm, a speed is 1 to 99.9 kn, and a length of time is under 10,000 hours. `--max-transfers` is at most 9, and `--max-days` 999.

### Sailings
- A direct sailing runs from the ship's last call at the origin to her first at the destination. A sailing shows the voyage on which it's loaded.
- A sailing that gets another left out has to keep to the limits, but may leave after the period. Of several with transfers that tie on cargo deadline, departure, arrival and transfers, one is listed.
- A sailing may come back to its origin to change ships, if that's a hub. So cargo that's too late for a ship with a long stay can go out on another, and be back before the first one leaves.

### The sheets
- A call is listed if any of its stay is in the period, and a sailing if it departs in it, by that port's calendar.
- Skipped and canceled calls stay on the ship's and the port's sheets, marked, with the time that they were due. No call or voyage is renumbered. Calls are in order of time, so a skipped one may come before the delayed call that it follows.
- A ship's sheet keeps each voyage's calls together, and places a voyage by the first listed call that she makes, so that they're in the order in which she sails them. A voyage with no such call goes by its earliest listed one.
- A remark counts a call's lateness from its berth window. Remarks come in this order: replaces, late, held, discharge only.
- Transit hours are shown as hours:minutes. The speed that a leg needs is rounded up to a tenth of a knot.
- The `--out` folder's parent has to exist, and the folder can't be a link. The next run replaces the sheets that `.sailings` lists, even if someone has edited them. The new folder has the old one's permissions less the umask, so a group may lose its right to write there.
