# Reviews

## 2027-01-08, at 7a4dc83

One bug, and no other wrong time, sailing or remark.

### Bug: a ship that works another loop between her turns carries nothing home

    port HUB Hub   UTC cutoff 12h hub 6h
    port NOR North UTC cutoff 12h
    port SOU South UTC cutoff 12h
    ship H Heron max 18 kn
    service N North starts 2027-03-01 voyage 1
      ships H
      call HUB Mon 08:00 to Mon 18:00 then 200 nm at 14 kn
      call NOR Tue 10:00 to Tue 20:00 then 200 nm at 14 kn
    service S South starts 2027-03-04 voyage 1
      ships H
      call HUB Thu 08:00 to Thu 18:00 then 200 nm at 14 kn
      call SOU Fri 10:00 to Fri 20:00 then 200 nm at 14 kn

Run it with `--from 2027-03-01 --to 2027-03-31`.

**The right answer.** The plan is accepted, and North and South each have a weekly sailing to the hub. The first leaves NOR on Tue 2 March at 20:00, and reaches HUB on Thu 4 March at 08:00. Heron sails each loop's own last leg, which "leads back to the first" port, no call is skipped, and a table "has every direct sailing". README.md asks for a `distance` line when a ship moves to a service "that starts at another port", and both of these start at HUB.

**What it did.** It exits with 1: `H needs a line "distance NOR HUB … nm"`. With `distance NOR HUB 200 nm` and `distance SOU HUB 200 nm` added, it exits with 0 and no warning. Heron's sheet shows her sailing straight from NOR to HUB every week, but connections/NOR.txt and SOU.txt say "None in this period", and NOR's arrivals have no next port or cargo deadline. Without service S, North has five sailings to the hub.

NOTES.md says that cargo stays aboard into the ship's next voyage "on the same loop", and gives her a "discharge only" call when she leaves the loop. Neither brings this cargo home.

### For the owner to decide

Each was seen, follows NOTES.md as it's written, and could hurt a user.

1. **A ship can't be lent for one voyage and keep its cargo.** In the plan above, give S a ship of its own, and add both distances and `replace S 2 with H`. It's refused: "H would be in two places at once". She could be back at HUB on Saturday 13 March for her own turn on Monday, but her "discharge only" call is fixed at Thursday 18 March. `skip S 2 HUB call 3` gets the plan accepted, and South then has no sailing that week. Nor has North, by the bug above.
2. **Rounding to the hour can make a ship later every week, without end.** With this plan, she's 43:00 hours late by 29 December, all "from N 1 A". Without `hourly` she stays 0:30 late. It takes a recovery speed that gains nothing, and windows that don't all open on the hour.

       port A A UTC cutoff 12h hourly
       port B B UTC cutoff 12h hourly
       ship H Heron max 18 kn recover 12 kn
       service N N starts 2027-03-01 voyage 1
         ships H
         call A Mon 08:00 to Mon 18:00 then 1000 nm at 14 kn
         call B Thu 20:30 to Fri 06:30 then 1000 nm at 14 kn
       hold N 1 A by 0h30m

3. **A ship's sheet can list the calls that she makes out of order.** Take a one-ship loop with A on Mondays and B on Fridays, 100 nm apart, and add `delay N 1 B by 96h` and `skip N 2 A`. For 8 to 14 March, her sheet has voyage 2's call on Friday 12 March above voyage 1's on Tuesday 9 March. Voyages are put in sailing order only if the sheet has a carried call.
4. **A call that's put off past the period leaves no trace.** With that delay, B's sheet for 1 to 7 March says "None in this period", though a ship had the berth on 5 March. A skipped call would have stayed, marked.
5. **NOTES.md's two open questions still stand.** In the second, adding a 45-minute delay moved an arrival from 09:00 to 08:45.
6. **The `--out` folder's known gaps are real.** A file that was aimed at the moment before the swap was lost in 5 tries of 5, with exit 0. An edited sheet is replaced without a word. A shared folder with mode 2775 came back as 755, so it loses its setgid bit as well as the group's right to write.

### What was tried

- **A separate model,** written for this review, on 4,000 random plans with 14 zones around their clock changes, hourly ports, delays, holds, skips, cancellations, replacements and distances. Every cell of the ports' CSV sheets agreed, as did each sailing's ends, deadline, transit hours and number of transfers. Both refused the three plans that couldn't be sailed. Its ships never changed service, so those cases were tried by hand.
- **Local times** in 553 zones, from 2020 to 2040, against Python's. They differ only for Morocco, Cuba and parts of Canada from late 2026, and Moldova from 2022. That's probably the age of its data, 2025b against the built-in 2026f, which couldn't be checked here.
- **Plans** with odd names, numbers and times, CR LF, huge delays and voyage numbers, and cut short or piped in. README.md's examples give what it says.
- **The `--out` folder** with strange files, links, a damaged `.sailings`, one folder inside another, two runs at once and a killed run. Nothing was lost, apart from item 6.
- **Size.** The large network took 7 s for a month, and 46 s for a week at `--max-days 999 --max-transfers 9`. If its services start in 1973, a week takes 6 s and 1.9 GB.

## 2027-01-08, second review, at 1cda79b

The code hasn't changed, so the bug above is still there. This review found a second way into it, and no other bug.

### Bug: a voyage that a ship never sails costs her a sailing on her own loop

Take the plan of the bug above, declare `ship K Kite max 18 kn`, and give service S `ships K`. Then add a loan that's called off by skipping all its calls:

    replace S 2 with H
    skip S 2 HUB
    skip S 2 SOU
    skip S 2 HUB call 3

Run it with `--from 2027-03-01 --to 2027-03-31`.

**The right answer.** The plan is accepted, and North has five sailings to the hub, as it does with `cancel S 2` in place of the skips. Heron makes no call on S, and none of hers on N is skipped. She goes straight from N 2 into N 3, and NOTES.md says that cargo stays aboard into a ship's next voyage on the same loop.

**What it did.** It exits with 1: `H needs a line "distance NOR HUB … nm"`. With `distance NOR HUB 200 nm`, it exits with 0 and no warning. Her sheet has her leave NOR on 9 March and reach HUB on 15 March, but connections/NOR.txt lacks that sailing, and its connection to SOU.

### For the owner to decide

Each was seen, and none breaks README.md or NOTES.md.

1. **A clock change in the first voyage can add a week to every later one.** With this plan, June's sailings from NYC to SAV take 218:00 hours, with no warning. Start it a week sooner, and they take 50:00. The first voyage loses an hour to summer time, and so misses Monday's window, though 14.3 kn would make it. With `ships A` alone, the later start is refused as needing two ships.

       port NYC NYC America/New_York cutoff 12h
       port SAV SAV America/New_York cutoff 12h
       ship A A max 22 kn
       ship B B max 22 kn
       service X X starts 2027-03-13 voyage 1
         ships A B
         call NYC Sat 08:00 to Sat 18:00 then 700 nm at 14 kn
         call SAV Mon 20:00 to Tue 08:00 then 700 nm at 14 kn

2. **Writing down a ship's lateness as a `delay` can double it.** Take README.md's plan without its exceptions, and give Aurora `recover 16 kn`. With `delay TP 101 JPTYO by 24h`, she's 24:00 hours late in Los Angeles. Add `delay TP 101 USLAX by 24h`, which is just when she was arriving, and she's "48:00 hours late from TP 101 JPTYO". "No further past due than she left late" counts from the new due time. It takes a recovery speed that's too slow to keep to the timetable.
3. **A skipped or canceled call moves with its old `delay`.** In that plan, with `delay TP 101 USLAX by 168h` and `skip TP 101 USLAX`, Los Angeles's sheet for 8 to 14 March says "None in this period". The skip isn't shown in the week in which she had the berth. This widens item 4 above.
4. **Losing a `service` line joins two loops into one.** In the plan with Heron and Kite, without the loan, put `#` before `service S`. Its `ships` and `call` lines join service N, which becomes a four-call loop with two ships, and the exit code is 0. A `ships` line after a `call` line could be refused.
5. **A lone carriage return doesn't end a comment.** In a file with mixed line endings, `# storm`, a CR and `skip TP 101 USLAX` are all one comment, so the call stays on sale with no warning. Many editors show two lines there.

### What was tried

- **Ships that change service,** which the first review's model left out. There were 2,000 random plans with loans, skipped turns, cancellations, delays, holds, hourly ports and 12 zones, and in 1,846 a ship changed service. The ships' and ports' sheets agreed, no passage was shorter than the real distance or above top speed, and each table matched a brute-force search over the sheets' own calls and next ports. In 22 plans a ship had no next port between two voyages of her own loop, and in each she was also named for another loop's voyage. Only accepted plans were checked, and lateness wasn't worked out again.
- **The period, the order of lines and the format.** Each of those plans was run for eight short periods, with its exceptions shuffled. The calls that were made, and the sailings, matched a long run's. For one period each, the text sheets matched the CSV.
- **The command line,** with options repeated, reordered or written with `=`, and odd paths, links and the working folder as `--out`. A write that failed partway exited with 2, and left the old sheets.
- **Names** in Japanese, Persian and Hebrew, names with quotes or `#`, malformed times, and a plan that isn't UTF-8. Each was printed as written, or refused.
- **Size.** The large network took 4 to 6 s for a month with every port a hub, with 78,000 delays, or with three-week holds at ten hubs. The example took 1 s with 10,000 more ports, and 16 s and 1 GB up to the year 2999.
