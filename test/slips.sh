#!/bin/sh
# Runs the built program, $PROGRAM, on 1,000 flights with each slip that has to be refused at once,
# and on the long ranges that have to stay quick.
set -eu

# Prints a season, given its flights' dates, its belt time, its exceptions and its peak dates.
season() {
  awk -v dates="$1" -v minutes="$2" -v exceptions="${3:-}" -v peak_dates="${4:-}" 'BEGIN {
    printf "{\"schedules\": ["
    for (i = 0; i < 1000; i++) {
      printf "%s{\"flight\": \"F%d\", \"kind\": \"wide\",", i ? "," : "", i
      printf "\"departs\": \"08:00\", \"dates\": %s}\n", dates
    }
    printf "], \"exceptions\": [%s], \"peak_dates\": [%s],", exceptions, peak_dates
    printf "\"kinds\": [{\"name\": \"wide\", \"opens_before\": %s}],", minutes
    printf "\"shifts\": [{\"name\": \"day\", \"starts\": \"06:00\"}]}"
  }'
}

# Expects the season to be refused with these words. One that's worked through runs out of time.
refused() {
  words=$1
  shift
  season "$@" > slip.json
  status=0
  timeout 5 "$PROGRAM" slip.json > output 2> errors || status=$?
  [ "$status" = 1 ] && [ ! -s output ] && grep -qF "$words" errors || {
    echo "expected a refusal with \"$words\", but got exit code $status and: $(cat errors)"
    exit 1
  }
}

summer='{"from": "2027-03-28", "to": "2027-10-30"}'
forever='{"from": "2027-03-28", "to": "9999-12-31"}'

refused 'needs a `to`' '{"from": "2027-03-29", "days": "135"}' 180
refused 'at most 731 dates' "$forever" 180
refused 'at most 2880 minutes' "$summer" 1000000000
refused 'needs `departs`, `kind` or `belt`' "$summer" 180 \
  '{"action": "change", "flight": "F1", "dates": {"from": "2027-05-01"}}'

# Half of the flights are changed, and the rest canceled, until the calendar ends.
exceptions=$(awk 'BEGIN {
  for (i = 0; i < 1000; i += 2) {
    printf "%s{\"action\": \"change\", \"flight\": \"F%d\", \"departs\": \"09:00\",", i ? "," : "", i
    printf "\"dates\": {\"from\": \"0000-01-01\", \"to\": \"9999-12-31\"}},"
    printf "{\"action\": \"cancel\", \"flight\": \"F%d\",", i + 1
    printf "\"dates\": {\"from\": \"2027-06-01\", \"to\": \"9999-12-31\"}}"
  }
}')
season "$summer" 180 "$exceptions" "$forever" > long.json
timeout 10 "$PROGRAM" long.json > output
[ "$(grep -c '^2027-03-28  2027-10-30  1234567  F[0-9]* *10:00  13:00$' output)" = 500 ]
[ "$(grep -c '^2027-03-28  2027-05-31  1234567  F[0-9]* *09:00  12:00$' output)" = 500 ]
