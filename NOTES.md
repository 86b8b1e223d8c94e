# Notes

## Open questions
- **May a sailing come back to its origin, and change ships there?** Yes, if the origin is a hub. Cargo that's too late for a ship with a long stay can go out on another, and be back before the first one leaves. That has the later cargo deadline, so rule 8 keeps it in the table. The alternative is never to list such a round trip.

## Rules that must always hold
1. No ship is in two places at once.
2. No ship needs more than its top speed.
3. A skipped call, "discharge only" or not, or a call of a canceled sailing, is never an origin, a destination or a transfer.
4. Cargo changes ships only at a hub, and always has that hub's handling time.
5. Transit hours are the hours that really pass, across the date line and clock changes too.
6. The sheets in a folder all come from one run. A file of mine that's there at the run's last check is never removed. The name `.sailings` is the program's own.
7. A `skip` or a `delay` line skips or moves just the one call that it names.
8. A connection is never left out in favor of one whose cargo is due sooner.
9. The program has no access beyond the plan and the `--out` folder.

## Other rules
- `--from` and `--to` are both included, and each port goes by its own calendar. A call is listed if any of its stay is in the period, and a sailing if it departs in it.
- Skipped and canceled calls stay on the ship's and the port's sheets, marked, with the time that they were due. No call or voyage is renumbered. Calls are in order of time, so a skipped one may come before the delayed call that it follows.
- A skip brings no call forward. The later calls keep their berth windows, and the ship sails slower.
- With no `distance` line, a ship is counted as sailing past each port that it skips, even for a whole turn. If it's too slow for those miles, the refusal says that they were added up, and names the `distance` line that would give the direct miles, with the port that it leaves first.
- A delay moves one call's arrival, departure and cargo deadline. The ship has to make it up by its next call, unless that's delayed or skipped too.
- If a ship's next turn is canceled or given to another ship, its voyage gets one more call, at the loop's first port, marked "discharge only". That call has the next turn's berth window, so a replacement may be in port at the same time. A canceled voyage has no such call.
- A `skip` or a `delay` for a "discharge only" call that the voyage doesn't have is a mistake, reported with its line's number. That's judged on the whole plan, whatever the period and the order of its lines.
- A cargo deadline is the ship's arrival at the port of loading, less that port's cutoff.
- A hub's handling time runs from the inbound ship's arrival to the outbound ship's departure.
- Cargo stays aboard from one voyage into the ship's next on the same loop, but not past a "discharge only" call. A sailing shows the voyage on which it's loaded.
- A direct sailing runs from the ship's last call at the origin to its first at the destination.
- A port-to-port table has every direct sailing. One with transfers is left out only if another leaves as late, arrives as early, has as few transfers and has a cargo deadline as late. That other one keeps to the limits, and may leave after the period. Of several that tie on all four, one is listed.
- A ship takes its voyages in the order in which it joins them, which is at the first call that it makes, and it finishes one before it joins another.
- A loop may have more ships than weeks. The spare time goes to the homeward leg.
- A service starts on the weekday of its first call. A ship is taken to be wherever its first call is.
- A berth time that the clocks jump over means the moment of the jump. One that happens twice means the first. Cutoffs, handling times and delays are real hours.
- Transit hours are shown as hours:minutes. The speed that a leg needs is rounded up to a tenth of a knot.
- Ships are checked from each service's first voyage until past the period, by `--max-days` or by the longest loop and a day, whichever is more. A loop counts once more for each turn in a row that skips every call. The check then goes on until every voyage that has begun has been joined by its ship. A conflict anywhere in that time refuses the plan, and only the first is reported. An exception for a later voyage gets a note on standard error.
- Berths aren't checked, so any number of ships may be in a port at once.
- Dates are in the years 1973 to 2999. A leg is at most 99,999 nm, a speed is 1 to 99.9 kn, and a length of time is under 10,000 hours. `--max-transfers` is at most 9, and `--max-days` 999.
- The `--out` folder's parent has to exist, and the folder can't be a link. Its `.sailings` file lists the sheets that the next run replaces, even if someone has edited them. The new folder has the old one's permissions less the umask, so a group may lose its right to write there.
