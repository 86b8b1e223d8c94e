# Notes

## Open questions
- **May the program write beside the `--out` folder?** Rule 6 has a gap without that: a file that's put in the folder after a run's last check, while the new sheets are being synced, is removed with the old ones. Keeping it means setting the old folder aside and looking again, and package.stet can't allow that name without allowing every file. Replacing the sheets one by one would keep it too, but a crash could then leave some old and some new.
- **How far does a ship sail when it skips ports and there's no `distance` line?** Past each of them, even if a loop has a leg between the two ends. So a ship that skips a whole turn shows the miles of a whole loop, and after a delay it may be refused as too slow for them. The alternative is to use that leg.
- **When does a hub's handling time start and end?** It's counted from the inbound ship's arrival to the outbound ship's departure. A line that counts from the end of discharge needs a longer time in its plan.
- **What is a cargo deadline counted from?** The ship's arrival at the port of loading, less that port's cutoff.
- **Does a skipped port bring the later calls forward?** No. They keep their berth windows, and the ship sails slower.
- **What happens to homeward cargo when a ship's next turn is canceled or given to another ship?** Its voyage gets one more call, at the loop's first port, marked "discharge only". That call has the next turn's berth window, so a replacement may be in port at the same time. A skip or a delay of that turn's first call applies to it too, even if it was meant only for the replacement. After such a skip the homeward cargo has no sailing. The alternative is a way to name each ship's call by itself.
- **Which sailings belong in a port-to-port table?** Every direct one, and each one with transfers unless another leaves as late, arrives as early and has as few transfers. That other one may leave after the period. Of several that tie, one is listed. Cargo deadlines aren't compared, so one that's left out may have a later deadline than the one that beats it. The alternative is to list both.

## Rules that must always hold
1. No ship is in two places at once.
2. No ship needs more than its top speed.
3. A skipped call, or a call of a canceled sailing, is never an origin, a destination or a transfer.
4. Cargo changes ships only at a hub, and always has that hub's handling time.
5. Transit hours are the hours that really pass, across the date line and clock changes too.
6. The sheets in a folder all come from one run, and writing them never removes a file that I added.

## Other rules
- `--from` and `--to` are both included, and each port goes by its own calendar. A call is listed if any of its stay is in the period, and a sailing if it departs in it.
- Skipped and canceled calls stay on the ship's and the port's sheets, marked, with the time that they were due. No call or voyage is renumbered. Calls are in order of time, so a skipped one may come before the delayed call that it follows.
- A delay moves one call's arrival, departure and cargo deadline. The ship has to make it up by its next call, unless that's delayed or skipped too.
- Cargo stays aboard from one voyage into the ship's next on the same loop, but not past a "discharge only" call. A sailing shows the voyage on which it's loaded.
- A direct sailing runs from the ship's last call at the origin to its first at the destination.
- A ship takes its voyages in the order in which it joins them, which is at the first call that it makes, and it finishes one before it joins another.
- A loop may have more ships than weeks. The spare time goes to the homeward leg.
- A service starts on the weekday of its first call. A ship is taken to be wherever its first call is.
- A berth time that the clocks jump over means the moment of the jump. One that happens twice means the first. Cutoffs, handling times and delays are real hours.
- Transit hours are shown as hours:minutes. The speed that a leg needs is rounded up to a tenth of a knot.
- Ships are checked from each service's first voyage until past the period, by `--max-days` or by the longest loop and a day, whichever is more. A loop counts once more for each turn in a row that skips every call. The check then goes on until every voyage that has begun has been joined by its ship. A conflict anywhere in that time refuses the plan, and only the first is reported. An exception for a later voyage gets a note on standard error.
- Berths aren't checked, so any number of ships may be in a port at once.
- Dates are in the years 1973 to 2999. A leg is at most 99,999 nm, a speed is 1 to 99.9 kn, and a length of time is under 10,000 hours. `--max-transfers` is at most 9, and `--max-days` 999.
- The `--out` folder's parent has to exist, and the folder can't be a link. Its `.sailings` file lists the sheets that the next run replaces, even if someone has edited them. The new folder has the old one's permissions less the umask, so a group may lose its right to write there.
