# A small line, with two ocean loops and a feeder that meet at Busan and Shanghai.

port CNSHA Shanghai      Asia/Shanghai       cutoff 24h hub 24h
port KRPUS Busan         Asia/Seoul          cutoff 24h hub 18h
port JPHKT Hakata        Asia/Tokyo          cutoff 12h
port JPUKB Kobe          Asia/Tokyo          cutoff 12h
port USLAX "Los Angeles" America/Los_Angeles cutoff 48h
port USOAK Oakland       America/Los_Angeles cutoff 48h
port AUSYD Sydney        Australia/Sydney    cutoff 36h
port NZAKL Auckland      Pacific/Auckland    cutoff 36h

ship AURORA "Pacific Aurora" max 23 kn
ship BOREAS "Pacific Boreas" max 23 kn
ship CASTOR "Pacific Castor" max 22.5 kn
ship DORADO "Pacific Dorado" max 22.5 kn
ship ELARA  "Pacific Elara"  max 22 kn
ship ZEPHYR "Pacific Zephyr" max 21 kn    # The spare.
ship KAURI  "Tasman Kauri"   max 20 kn
ship MATAI  "Tasman Matai"   max 20 kn
ship RIMU   "Tasman Rimu"    max 20 kn
ship TAWA   "Tasman Tawa"    max 20 kn
ship TOTARA "Tasman Totara"  max 20 kn
ship HERON  "Strait Heron"   max 17 kn

service TPX "Transpacific Express" starts 2027-01-04 voyage 101
  ships AURORA BOREAS CASTOR DORADO ELARA
  call CNSHA Mon 08:00 to Tue 14:00 then  490 nm at 16 kn
  call KRPUS Thu 06:00 to Fri 02:00 then 5230 nm at 19 kn
  call USLAX Tue 06:00 to Fri 18:00 then  370 nm at 15 kn
  call USOAK Sun 07:00 to Mon 17:00 then 5400 nm at 18.5 kn

service ANZ "Tasman Link" starts 2027-01-02 voyage 201
  ships KAURI MATAI RIMU TAWA TOTARA
  call KRPUS Sat 08:00 to Sun 04:00 then  490 nm at 14 kn
  call CNSHA Tue 06:00 to Wed 06:00 then 4630 nm at 17.5 kn
  call AUSYD Sun 14:00 to Tue 06:00 then 1280 nm at 17 kn
  call NZAKL Fri 14:00 to Sat 22:00 then 5100 nm at 16 kn

service JPF "Japan Feeder" starts 2027-01-08 voyage 1
  ships HERON
  call KRPUS Fri 08:00 to Fri 20:00 then 115 nm at 12 kn
  call JPHKT Sat 08:00 to Sat 17:00 then 300 nm at 12 kn
  call JPUKB Mon 08:00 to Mon 20:00 then 360 nm at 12 kn
  call KRPUS Wed 06:00 to Wed 16:00 then  15 nm at 8 kn    # It shifts to the other terminal.

distance CNSHA USLAX 5700 nm

skip    TPX 110 KRPUS
skip    JPF 12 KRPUS call 4
cancel  ANZ 211
replace TPX 112 with ZEPHYR
delay   TPX 109 USLAX by 12h
