#!/bin/sh
# Tests the output and exit codes of the built program, $PROGRAM. It runs in an empty folder.
set -eu

# Runs a command, saves what it prints in the files out and err, and checks its exit code.
expect_exit() {
  expected_code=$1
  shift
  code=0
  "$@" > out 2> err || code=$?
  if [ "$code" != "$expected_code" ]; then
    echo "$*: expected exit code $expected_code, but got $code: $(cat err)"
    exit 1
  fi
}

expect_text() {
  grep -qF -- "$2" "$1" || { echo "expected '$2' in $1, but got: $(cat "$1")"; exit 1; }
}

cat > plan <<'PLAN'
port JPTYO Tokyo Asia/Tokyo cutoff 24h
port USLAX "Los Angeles" America/Los_Angeles cutoff 48h
ship A Aurora max 36 kn
ship B Boreas max 36 kn
service TP Shuttle starts 2027-03-01 voyage 1
  ships A B
  call JPTYO Mon 08:00 to Mon 20:00 then 4800 nm at 32 kn
  call USLAX Sun 18:00 to Mon 06:00 then 4600 nm at 32 kn
PLAN

march() { "$PROGRAM" --from 2027-03-01 --to 2027-03-31 "$@"; }

expect_exit 0 march plan --out sheets
expect_text sheets/ports/USLAX.txt 'Sun 2027-03-14 18:00 -07:00'

# A second run leaves none of the first one's sheets.
expect_exit 0 march plan --out sheets/ --format csv
expect_text sheets/ports/USLAX.csv '2027-03-14T18:00-07:00'
test ! -e sheets/ports/USLAX.txt

# A folder that holds the plan is never replaced, however it's named.
cp plan sheets/plan
ln -s sheets link
expect_exit 2 march sheets/plan --out sheets
expect_exit 2 march sheets/plan --out link
expect_exit 2 march plan --out .
expect_exit 2 march plan --out plan
expect_text err "couldn't write the --out folder"
cmp plan sheets/plan

expect_exit 2 march missing --out other
expect_text err 'no such file or folder'
