#!/bin/sh
# Runs the built program, $PROGRAM, on a year of 1,000 daily flights with 20,000 exceptions, which is
# more than the busiest Emirati airport has.
set -eu

awk 'BEGIN {
  printf "{\"schedules\": ["
  for (i = 0; i < 1000; i++) {
    printf "%s{\"flight\": \"F%d\", \"kind\": \"wide\", \"departs\": \"%02d:%02d\",", i ? "," : "", i, i * 7 % 24, i * 13 % 60
    printf "\"dates\": {\"from\": \"2027-01-01\", \"to\": \"2027-12-31\"}}\n"
  }
  printf "], \"exceptions\": ["
  for (i = 0; i < 1000; i++) for (month = 1; month <= 10; month++) {
    printf "%s{\"action\": \"cancel\", \"flight\": \"F%d\",", (i || month > 1) ? "," : "", i
    printf "\"dates\": {\"from\": \"2027-%02d-%02d\"}},\n", month, 1 + i % 14
    printf "{\"action\": \"change\", \"flight\": \"F%d\", \"departs\": \"00:10+1\",", i
    printf "\"dates\": {\"from\": \"2027-%02d-%02d\"}}\n", month, 15 + i % 14
  }
  printf "], \"kinds\": [{\"name\": \"wide\", \"opens_before\": 200, \"closes_before\": 20}],"
  printf "\"shifts\": [{\"name\": \"early\", \"starts\": \"06:00\"},"
  printf "{\"name\": \"late\", \"starts\": \"14:00\"}, {\"name\": \"night\", \"starts\": \"22:00\"}]}"
}' > year.json

# Prints the number of rows in one of the output's tables, and their total of belt minutes.
totals() {
  awk -v wanted="$1" '
    function minutes(time) { return substr(time, 1, 2) * 60 + substr(time, 4, 2) + substr(time, 6) * 1440 }
    $0 == "" { table++ }
    table + 1 == wanted && /^[0-9]/ { rows++; sum += minutes($NF) - minutes($(NF - 1)) }
    END { printf "%d %d\n", rows, sum }
  ' "$2"
}

check() {
  [ "$2" = "$3" ] || { echo "$1: expected $3, but got $2"; exit 1; }
}

# Each flight has 355 departures, with 180 minutes for each.
"$PROGRAM" year.json --format dates > dates
check "periods and minutes" "$(totals 1 dates)" "355000 63900000"
check "minutes after cutting" "$(totals 2 dates | cut -d ' ' -f 2)" 63900000

# A flight's 20 exceptions leave at most 21 runs at its usual time, and 10 dates at the other.
"$PROGRAM" year.json > patterns
rows=$(totals 1 patterns | cut -d ' ' -f 1)
[ "$rows" -le 31000 ] || { echo "expected at most 31000 patterns, but got $rows"; exit 1; }

# A timetable that was cut short mustn't look like a success.
if [ -w /dev/full ]; then
  status=0
  "$PROGRAM" year.json > /dev/full 2> errors || status=$?
  check "exit code on a full disk" "$status" 3
fi
