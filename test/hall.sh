#!/bin/sh
# Runs the built program, $PROGRAM, on a hub's summer of 550 daily flights with 1,100 exceptions, in
# a hall that's large enough and in ones that are too small, and with belts named by the planner.
set -eu

# Prints the season, given its number of belts and its usual belt time. Every tenth flight takes two
# belts. Every ninth belt serves only wide flights, and every seventh closes for good in October.
# With a third argument of 1, half of the schedules and of the changes name a belt, fitting or not.
season() {
  awk -v belts="$1" -v minutes="$2" -v named="${3:-0}" 'BEGIN {
    printf "{\"schedules\": ["
    for (i = 0; i < 550; i++) {
      printf "%s{\"flight\": \"F%d\", \"kind\": \"%s\",", i ? "," : "", i, i % 10 ? "wide" : "a380"
      printf "\"departs\": \"%02d:%02d\",", i * 7 % 24, i * 13 % 60
      if (named && i % 4 < 2) printf "\"belt\": \"B%d\",", belts - i % belts
      printf "\"dates\": {\"from\": \"2027-03-28\", \"to\": \"2027-10-30\"}}\n"
    }
    printf "], \"exceptions\": ["
    for (i = 0; i < 550; i++) {
      printf "%s{\"action\": \"cancel\", \"flight\": \"F%d\",", i ? "," : "", i
      printf "\"dates\": {\"from\": \"2027-04-%02d\"}},\n", 1 + i % 30
      printf "{\"action\": \"change\", \"flight\": \"F%d\",", i
      moved = (i * 11 % 24 - i * 7 % 24) * 60 + i * 17 % 60 - i * 13 % 60
      suffix = (moved > 720) ? "-1" : (moved < -720) ? "+1" : ""
      printf "\"departs\": \"%02d:%02d%s\",", i * 11 % 24, i * 17 % 60, suffix
      if (named && i % 2) printf "\"belt\": \"B%d\",", 1 + i * 3 % belts
      printf "\"dates\": {\"from\": \"2027-%02d-%02d\", \"to\": \"9999-12-31\"}}\n", 5 + i % 6, 1 + i % 28
    }
    printf "], \"peak_dates\": [{\"from\": \"2027-07-01\", \"to\": \"2027-07-31\"}], \"kinds\": ["
    printf "{\"name\": \"wide\", \"opens_before\": %d, \"peak_opens_before\": %d},", minutes, minutes + 60
    printf "{\"name\": \"a380\", \"opens_before\": %d, \"belts\": 2}],", minutes
    printf "\"shifts\": [{\"name\": \"day\", \"starts\": \"06:00\"}],"
    printf "\"hall\": {\"clear_minutes\": 15, \"belts\": ["
    for (i = 1; i <= belts; i++) {
      printf "%s{\"name\": \"B%d\"", (i > 1) ? "," : "", i
      if (i % 9 == 0) printf ", \"kinds\": [\"wide\"]"
      if (i % 7 == 0) printf ", \"closed\": [{\"from\": \"2027-10-01\", \"to\": \"9999-12-31\"}]"
      printf "}\n"
    }
    printf "]}}"
  }'
}

# Checks that each period is on all of its belts or without one, and that no belt is misused. Prints
# whether all of them have belts.
placed() {
  awk '
    function minutes(time) { return substr(time, 1, 2) * 60 + substr(time, 4, 2) + substr(time, 6) * 1440 }
    function belts(flight) { return substr(flight, 2) % 10 ? 1 : 2 }
    $0 == "" { table++ }
    !/^[0-9]/ { next }
    table == 0 { periods++; owed[$1, $2, $3, $4] += belts($2) }
    table == 4 {
      owed[$1, $3, $4, $5]--
      if ($1 != date) { date = $1; midnight += 1440 }
      if (midnight + minutes($4) < cleared[$2]) wrong = "too close: " $0
      cleared[$2] = midnight + minutes($5) + 15
      if (substr($2, 2) % 9 == 0 && belts($3) == 2) wrong = "not served: " $0
      if (substr($2, 2) % 7 == 0 && $1 >= "2027-10-01") wrong = "closed: " $0
    }
    table == 5 { unplaced++; owed[$1, $2, $3, $4] -= belts($2) }
    END {
      for (period in owed) if (owed[period]) wrong = "not listed once: " period
      if (periods != 550 * 216) wrong = periods " periods"
      print wrong ? wrong : !unplaced ? "all" : (unplaced < periods) ? "some" : "none"
    }
  ' dates
}

check() {
  season "$1" "$2" "${4:-0}" > season.json
  timeout 30 "$PROGRAM" season.json --format dates > dates
  [ "$(placed)" = "$3" ] || { echo "$1 belts: expected $3 placed, but got $(placed)"; exit 1; }
}

check 170 120 all
check 170 180 all
check 150 180 some
check 60 180 some
check 170 1500 some

# Naming belts leaves the first four tables as they are. F1 names the last belt but one.
for belts in 170 60; do
  check "$belts" 180 some 1
  grep -q "^2027-03-28  B$((belts - 1))  *F1 " dates
  grep -q '^Not on the named belt$' dates
  sed '/^Belt plan$/,$d' dates > named
  season "$belts" 180 | "$PROGRAM" --format dates | sed '/^Belt plan$/,$d' | cmp - named
done

# All 550 flights leave together, so each freed belt has hundreds of departures waiting for it. Every
# flight is delayed for the whole summer, and all but the last 60 are then canceled, one by one.
awk 'BEGIN {
  summer = "\"dates\": {\"from\": \"2027-03-28\", \"to\": \"2027-10-30\"}"
  printf "{\"schedules\": ["
  for (i = 0; i < 550; i++) {
    printf "%s{\"flight\": \"F%03d\", \"kind\": \"wide\", \"departs\": \"08:00\", %s}\n", i ? "," : "", i, summer
  }
  printf "], \"exceptions\": ["
  for (i = 0; i < 550; i++) {
    printf "%s{\"action\": \"change\", \"flight\": \"F%03d\", \"departs\": \"08:30\", %s}\n", i ? "," : "", i, summer
  }
  for (i = 0; i < 490; i++) printf ",{\"action\": \"cancel\", \"flight\": \"F%03d\", %s}\n", i, summer
  printf "], \"kinds\": [{\"name\": \"wide\", \"opens_before\": 180}],"
  printf "\"shifts\": [{\"name\": \"day\", \"starts\": \"06:00\"}], \"hall\": {\"belts\": ["
  for (i = 1; i <= 60; i++) printf "%s{\"name\": \"B%d\"}", (i > 1) ? "," : "", i
  printf "]}}"
}' > bank.json
timeout 30 "$PROGRAM" bank.json > patterns
[ "$(grep -c '^2027-03-28  2027-10-30  1234567  B[0-9]* *F[0-9]* *09:30  12:30$' patterns)" = 60 ]
[ "$(tail -n 2 patterns | head -n 1)" = "Without a belt" ]
