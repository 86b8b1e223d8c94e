# sailings

`sailings` is a command for the voyage planners of a container line. You write a *plan*, which describes each service as a weekly loop of ports, along with the ships that take turns on it. The command dates and numbers every call, and writes a schedule for each ship, an arrival sheet for each port, and port-to-port tables with cargo deadlines. If you skip a port, cancel a sailing, replace a ship or note that she's late, every sheet follows. If the ships couldn't sail the plan, the command refuses it and says why.

## Running it

The file examples/pacific.plan describes a small line with three services. From the top of the project, these commands build the program and write that line's sheets for March 2027:

    stet build
    tmp/main examples/pacific.plan --from 2027-03-01 --to 2027-03-31 --out tmp/sheets

The second one prints:

    Wrote 57 calls (5 skipped or canceled) and 226 port-to-port sailings.

The arrival sheet for Los Angeles, tmp/sheets/ports/USLAX.txt, begins like this:

    Arrivals at Los Angeles (USLAX), 2027-03-01 to 2027-03-31
    Times are local.

    Arrives                      Departs                      Ship            Service  Voyage  Call  From   Next   Cargo deadline               Remarks
    Tue 2027-03-02 06:00 -08:00  Fri 2027-03-05 18:00 -08:00  Pacific Boreas  TPX         107     3  KRPUS  USOAK  Sun 2027-02-28 06:00 -08:00
    Tue 2027-03-09 06:00 -08:00  Fri 2027-03-12 18:00 -08:00  Pacific Castor  TPX         108     3  KRPUS  USOAK  Sun 2027-03-07 06:00 -08:00
    Tue 2027-03-16 18:00 -07:00  Sat 2027-03-20 06:00 -07:00  Pacific Dorado  TPX         109     3  KRPUS  USOAK  Sun 2027-03-14 18:00 -07:00  12:00 hours late

The `--out` folder has three kinds of sheet:

| File | What it has |
|-|-|
| `ships/CODE.txt` | A ship's numbered calls, with each leg's miles and the speed that it needs |
| `ports/CODE.txt` | A port's arrivals, with each ship's previous port, next port and cargo deadline |
| `connections/CODE.txt` | The sailings from a port to every other, with deadlines, transit hours and transfers |

The days from `--from` to `--to`, both included, are the *period*. `--format csv` writes the sheets for a spreadsheet. `--max-transfers N` (2 by default) and `--max-days N` (90 by default) limit the sailings that are listed. Within those limits, every direct sailing is listed, and one with transfers is left out only if another is as good on cargo deadline, departure, arrival and transfers.

Each run replaces the `--out` folder whole, and refuses if it holds a file that an earlier run didn't write. The name `.sailings` in that folder is the program's own, for its list of the sheets. Don't add files to the folder during a run, since one that comes after the run's last check is lost.

The exit code is 1 if the plan has a mistake or can't be sailed, and 2 for a wrong option or trouble with a file.

## Writing a plan

This smaller plan, the Pacific Shuttle, has every kind of line. It isn't examples/pacific.plan. To try it, save it in a file, and give that file's name in the command above.

```
port JPTYO Tokyo         Asia/Tokyo          cutoff 24h hub 12h
port USLAX "Los Angeles" America/Los_Angeles cutoff 48h
port USOAK Oakland       America/Los_Angeles cutoff 48h hourly

ship A Aurora max 22 kn recover 20 kn
ship B Boreas max 22 kn
ship C Castor max 22 kn
ship D Dorado max 22 kn
ship Z Zephyr max 20.5 kn    # The spare.

service TP "Pacific Shuttle" starts 2027-03-01 voyage 101
  ships A B C D
  call JPTYO Mon 08:00 to Mon 20:00 then 4850 nm at 19 kn
  call USLAX Fri 06:00 to Sun 18:00 then  370 nm at 15 kn
  call USOAK Tue 07:00 to Wed 17:00 then 4550 nm at 19 kn

skip     TP 102 USOAK
cancel   TP 103
replace  TP 104 with Z
delay    TP 101 USLAX by 6h30m
hold     TP 101 USLAX by 36h
distance USLAX JPTYO 4850 nm
```

Declare each port, ship and service before a line uses it. Codes are capital letters, digits and `_`, and `#` begins a comment.

A *voyage* is one trip around a loop, and a *call* is its stop at one port. A call is *due* when its weekly berth window opens, or later by its own `delay` if it has one.

- **port** gives a code, a name and an IANA time zone. The cargo deadline is `cutoff` before the ship arrives. Only a `hub` transfers cargo, and it needs that long from one ship's arrival to the next one's departure. End the line with `hourly`, after any `hub` and its time, if the port books a late ship in only on the hour.
- **ship** gives a code, a name and a top speed. `recover` is how fast she sails when she's late. It's her top speed if it's left out, and can't be more.
- **service** gives the date and number of a loop's first voyage. Another begins each week, and the `ships` take turns, so a loop needs a ship for each week that it takes.
- **call** gives a weekly berth window in local time, and the leg to the next port. The last leg leads back to the first. The first voyage takes the first window that each leg's speed reaches, and the others keep its local times. Clocks that go forward during a leg don't cost it that window, though her top speed is still checked in real hours. The season in which a service starts can still decide a tight leg between zones, since their clocks aren't the same hours apart all year.
- **skip**, **delay** and **hold** name a service, a voyage and a port. If the loop has that port twice, add the call's number, as examples/pacific.plan does in `skip JPF 12 KRPUS call 4`. A skip drops just that call, and the later ones keep their windows. A delay makes it due that much later. A hold, as for a strike, makes the ship leave that much later, but doesn't move her arrival or the cargo deadline. A call may have both.
- **cancel** and **replace** cover one round trip. A ship that doesn't go on to its next turn ends its voyage with a "discharge only" call at the loop's first port. To skip, delay or hold that call, name it as the ship's sheet does, by its own voyage and one more than the loop's last call number. In the Pacific Shuttle, Zephyr's is `TP 104 JPTYO call 4`.
- **distance** gives a passage that no loop has, in both directions. It's needed when a ship joins another service away from her own loop's first port. It's optional for a skip, where the legs are otherwise added up. If a ship is too slow for that sum, the refusal names the line to add.

Time zone rules are built in, so rebuild with a current toolchain when a country changes its clocks. NOTES.md has the finer rules.

## When a ship changes service

Cargo stays aboard from one voyage into the ship's next on the same loop. If her next call is on another service, at the first port of the loop that she's leaving, she brings that loop's cargo home. The loop's last leg gives the miles, unless there's a `distance` line. The cargo comes off there, so going further is a transfer, even onto the same ship.

If she joins another service anywhere else, nothing stays aboard, and the call before has no next port or cargo deadline. Nor does anything stay aboard past a "discharge only" call that she makes. If she skips that call, she brings the cargo home only if the other service's window opens before the skipped one's.

A voyage with every call skipped, including any "discharge only" call, counts for nothing in her miles or cargo, unless it's on the service of the last call that she made. So a loan that's called off by skips costs her own loop nothing.

## When a ship is late

A ship that leaves after her window's end sails at her recovery speed until she has made the time up, through her later voyages on any service. She arrives when she gets there, or when the call is due if that's later, and her stay keeps its length, plus any hold. She sails faster, up to her top speed, only so as to be no further past the next window's opening than she left late, or when an `hourly` port moves her arrival back. So a `delay` that only writes down her lateness moves nothing. Other ships don't wait, and every sheet uses the new times. A leg is refused only if she couldn't be there when due even by leaving at her window's end.

A call that's pushed past due is *carried*, and its remark names the cause. In the Pacific Shuttle, Aurora's remarks in Los Angeles and Oakland are:

    6:30 hours late; held 36:00 hours
    24:00 hours late from TP 101 USLAX

The cause is her latest earlier call that was held, or was delayed and not carried. It's named as a `delay` line must name it, so some causes have a call's number. For example, adding `delay JPF 9 KRPUS call 1 by 96h` to examples/pacific.plan gives the remark `90:46 hours late from JPF 9 KRPUS call 1`.

If the sheets list any carried calls, the command prints a second line. For the Pacific Shuttle in March, that's:

    Lateness carries on to 1 call, by up to 24:00 hours.

At an `hourly` port, a carried call's arrival moves to the nearest whole hour on that port's clock, and half past goes up. If that hour isn't after the call is due, she arrives when it's due, and the call isn't carried. But she never needs more than her top speed, so if she can't be there that soon, she takes the next hour. Her next call is worked out from the new departure. A call that isn't carried keeps its time to the minute.

If the Pacific Shuttle's hold were `36h20m`, Aurora would get to Oakland at 07:20, so she'd come in at 07:00. If 20 kn were her top speed, she'd come in at 08:00.

## Known limits

- If a `service` line is lost, its `ships` and `call` lines join the service just above them. The two loops become one, with no warning.
- A carriage return with no line feed after it doesn't end a comment. Your editor may show a new line there, but the program ignores it.
- A call that's delayed past the period leaves no trace on that period's sheets, though a skipped one would stay there, marked.
- Rounding at `hourly` ports can make a ship later every week, if her recovery speed is too slow to gain any time.

## What's proved, and what's tested

The compiler proves the first list below for every plan, while the second is only tried on examples and random plans. `stet prove --thorough` checks the proofs, and `stet test --thorough --scripts` runs the tests.

The proofs begin with the plan as it was read, and end with the calls and sailings that are handed to the sheets. Reading the plan and printing the sheets are only tested. The proofs cover every voyage that begins by `--max-days` after the period, and take the built-in time zone rules as right. src/spec/ defines most of their terms.

These rules are proved for every plan that's accepted:
- **No call is lost or made up.** The schedule has each of the plan's calls, with its number, ship, port and berth window, and none is made twice. The sheets are given those in the period, going by their new times and their port's calendar.
- **Each call takes only its own skip, delay and hold,** and is canceled only with its voyage. That goes for a "discharge only" call too.
- **A call is just as late as the rules require, and never earlier than it's due.** A ship's first call keeps its due time, as does a skipped or canceled one. Every other arrival follows from the call that she made before it, as "When a ship is late" describes. Her stay keeps its length, plus any hold. A carried call's cause is her latest earlier call that was held, or was delayed and not carried.
- **At an `hourly` port, every carried call arrives on a whole hour of that port's clock.** An arrival that would be past due moves to the nearest hour, or to when it's due if that's later. If she can't be there that soon at her top speed, it moves to the next hour. A call that's late only by its own delay isn't rounded.
- **No ship is in two places at once, however late she is.** Of any two calls that the plan has her make, one ends before the other begins.
- **No ship needs more than her top speed, however late she is.** The miles are the loop's leg, a `distance` line, the last leg home to another service's call, or the way past the skipped ports that count. Two calls at one port are 0 miles apart, unless a leg joins them directly. If the plan's own figures aren't too short, neither are these.
- **A skipped or canceled call is never a sailing's origin, destination or transfer.** Each line of a sailing runs between two calls that its ship makes. Between them the cargo stays aboard, and never past a "discharge only" call that she makes.
- **Every direct sailing is listed,** if it leaves in the period and keeps to `--max-days`. From each call that a ship makes to her next, cargo stays aboard just if she keeps to her loop, or brings it home as "When a ship changes service" describes. The order in which she takes her voyages is only tested.
- **Every transfer is at a hub, and allows that hub's handling time.** Cargo comes off at its ship's first call on another service, so it changes service only by a transfer. A sailing also leaves its origin in the period, and keeps to `--max-transfers` and `--max-days`.
- **Transit time is exact across the date line and clock changes.** It's the real time from departure to arrival. A berth time means the first moment at which its port's clock reaches it. On the first voyage, each later call takes the first window that its leg's speed reaches, in real time or by that port's clock as it was when she left.

The rules on two places and top speed hold because every leg is checked on every run, and a plan that fails is refused. The check allows a leg the time from one window's end until the next call is due. It's proved that the check fails only if that's too short for the leg's miles, and that no lateness or rounding then breaks either rule.

These things are only tested:
- Reading the plan and the options, including which call a line names, and refusing a line for a "discharge only" call that isn't there.
- Which plans are accepted, the order in which a ship takes her voyages, and what a refusal says.
- That adding a delay or a hold never gets a plan refused, changes the order in which a ship sails her voyages or brings a call forward. The exception is at an `hourly` port, where a call's own delay can spare it the wait for the hour.
- That a delay which only writes down a call's lateness moves nothing.
- Which sailings with transfers are listed, and so that no connection is left out for one whose cargo deadline is sooner.
- That scheduling further would change nothing on the sheets.
- That every ship and port gets its sheets, and what they print, including the order of their rows, local times, transit hours, cargo deadlines, previous and next ports, remarks, and the line on lateness.
- Replacing the folder, which is tried under simulated crashes, power cuts and two runs at once. Each run checks for other people's files once its sheets are made, so one that's added between that check and the swap is lost. For three months of the 300-port network below, that moment lasted 0.3 seconds.

Besides examples, the command is run on random networks, and its refusal or every row of its CSV sheets is compared with a brute-force model, in src/model/, that shares no code with it. The networks have times to the minute, twelve zones, seven seasons, `distance` lines, legs that a lost hour decides, ships that work several loops, loans that are called off, delays, holds, recovery speeds, hourly ports, and their own periods and limits.

test/large.sh makes a network as large as the largest lines'. A year for its 300 ports, 150 services and 1,200 ships (7.3 million sailings) took about a minute and 155 MB of memory, with or without a three-day delay on every service.

## Finding your way in the code

src/main.stet runs the steps in order. `parser` reads the text into a `plan`, and `voyages` dates each call. `schedule` gives the voyages to ships, with `passage` for the miles and cargo between two calls, and `itinerary` for lateness. `connections` finds the sailings, `call_sheets` and `connection_sheet` lay them out, and `folder` saves them.

A rule's tests are beside the module that has the rule, and the plans and helpers that they share are in src/helpers/. The spec functions in src/spec/ and the model in src/model/ repeat the code's rules on purpose. Keep them apart from it, so that one slip can't change both.
