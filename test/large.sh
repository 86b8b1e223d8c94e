#!/bin/sh
# Runs a network the size of the largest lines': 300 ports, 30 of them hubs, and 1,200 ships on
# 150 loops of ten calls. It covers a month, or runs to the day that's given as an argument.
# Then it's run again, with a three-day delay on every service, and once more with hourly ports.
set -eu

awk 'function pick(n) { seed = seed * 16807 % 2147483647; return seed % n }
BEGIN {
  seed = 1
  split("Asia/Shanghai Europe/Berlin America/New_York Pacific/Auckland Asia/Kolkata", zones)
  split("Mon Tue Wed Thu Fri Sat Sun", days)
  for (port = 0; port < 300; port++)
    print "port P" port, "Port" port, zones[1 + port % 5], "cutoff 24h", port < 30 ? "hub 24h" : ""
  for (service = 0; service < 150; service++) {
    roster = "ships"
    for (ship = service * 8; ship < service * 8 + 8; ship++) {
      print "ship V" ship, "Vessel" ship, "max 24 kn"
      roster = roster " V" ship
    }
    print "service S" service, "Loop starts 2026-01-05 voyage 1\n" roster
    for (call = 0; call < 10; call++) {
      port = call % 3 == 0 ? pick(30) : 30 + pick(270)
      if (call == 0) print "delay S" service, 53, "P" port, "call 1 by 72h" > "delays"
      day = days[1 + call * 5 % 7]
      print "call P" port, day, "0" pick(10) ":00 to", day, "22:00 then", 900 + pick(500), "nm at 18 kn"
    }
    print "skip S" service, 53 + pick(8), "P" port, "call 10"
    print "cancel S" service, 53 + pick(8)
  }
}' > plan

"$PROGRAM" plan --from 2027-01-01 --to "${1:-2027-01-31}" --out sheets
test "$(ls sheets/ships | wc -l)" -eq 1200
test "$(ls sheets/connections | wc -l)" -eq 300
grep -q ' P29 ' sheets/connections/P0.txt

cat delays >> plan
"$PROGRAM" plan --from 2027-01-01 --to "${1:-2027-01-31}" --out sheets > out
grep '^Lateness carries on to ' out

sed '/^port /s/$/ hourly/' plan > hourly
"$PROGRAM" hourly --from 2027-01-01 --to "${1:-2027-01-31}" --out sheets > out
grep '^Lateness carries on to .*:00 hours' out
test "$(grep -h ' late from ' sheets/ports/* | awk '{ print substr($3, 4) }' | sort -u)" = 00
rm -r sheets
