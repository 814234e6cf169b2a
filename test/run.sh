#!/bin/sh
# Runs the built program, $PROGRAM, on a store far larger than a real one, and on extreme values.
set -eu

expect_line() {
  grep -Eq -- "$1" out || { echo "expected a line like '$1' in:"; tail -n 30 out; exit 1; }
}

# 200 people each work five 8-hour shifts at 15.00, which costs 120,000.00.
awk 'BEGIN {
  split("mon tue wed thu fri sat sun", days)
  split("06:00-14:00 14:00-22:00 22:00-06:00 10:00-18:00", times)
  printf "{\"week_starts\": \"2027-01-11\", \"budget\": 108000, \"minimum_shift_hours\": 4,"
  printf "\"cover\": [{\"time\": \"00:00-24:00\", \"people\": 20}], \"staff\": ["
  for (p = 0; p < 200; p++) {
    printf "%s{\"name\": \"P%d\", \"rate\": 15, \"guaranteed_hours\": 30, \"shifts\": [", p ? "," : "", p
    for (d = 0; d < 5; d++) printf "%s\"%s %s\"", d ? "," : "", days[(p + d) % 7 + 1], times[p % 4 + 1]
    printf "]}"
  }
  print "]}"
}' > large.json

"$PROGRAM" large.json > out
expect_line '^Saving +12000\.00$'
even=$(grep -Ec '^P[0-9]+ +40:00 +36:00 +4:00 ' out)
[ "$even" = 200 ] || { echo "only $even of 200 people lost exactly a tenth"; exit 1; }

# The same store with three roles that many hold, and one that only P0 does. P0 keeps every hour, so
# 16 of the others lose one more step.
kinds=
for role in keys alcohol aid; do
  kinds="$kinds"'{"time": "00:00-24:00", "people": 1, "role": "'$role'"},'
  kinds="$kinds"'{"time": "00:00-24:00", "people": 2, "role": "'$role'", "in_store": true},'
done
kinds="$kinds"'{"time": "06:00-14:00", "people": 1, "role": "safe", "in_store": true},'
sed -E -e 's/"cover": \[/&'"$kinds"'/' -e 's/"P0",/& "roles": ["safe"],/' \
  -e 's/"P[0-9]*[1-4]",/& "roles": ["keys", "aid"],/g' \
  -e 's/"P[0-9]*[5-8]",/& "roles": ["alcohol", "aid"],/g' large.json > roles.json

"$PROGRAM" roles.json > out
expect_line '^P0 +40:00 +40:00 '
expect_line '^Sun 17 Jan 06:00-14:00 +1 too few +safe in store$'
even=$(grep -Ec '^P[0-9]+ +40:00 +(36:00|35:45) ' out)
[ "$even" = 199 ] || { echo "only $even of 199 people, with roles or not, lost their share"; exit 1; }

# The first store again, where everyone names 13:00-14:00 on every day. That's the end of the 50
# early shifts, whose people each lose those five hours. For the 50 who start at 10:00, it's three
# hours in, which is less than their share, so each gets one. The other 100 share what's left.
times=$(printf '"%s 13:00-14:00",' mon tue wed thu fri sat sun)
sed -e 's/"rate"/"volunteer_times": ['"${times%,}"'], &/g' large.json > times.json

"$PROGRAM" times.json > out
early=$(grep -Ec ' 06:00-13:00 .* 06:00-14:00$' out)
[ "$early" = 250 ] || { echo "only $early of 250 early shifts lost just their named hour"; exit 1; }
late=$(grep -Ec ' 14:00-18:00 .* 10:00-18:00$' out)
[ "$late" = 50 ] || { echo "$late shifts, and not 50, were cut as far as their named hour"; exit 1; }
even=$(grep -Ec '^P[0-9]+ +40:00 +36:30 ' out)
[ "$even" = 100 ] || { echo "only $even of the other 100 people lost their share"; exit 1; }

# The same hours, with every shift in three parts. People joined throughout the last year, and lost
# a tenth in each week since.
awk 'BEGIN {
  split("mon tue wed thu fri sat sun", days)
  printf "{\"week_starts\": \"2027-01-11\", \"budget\": 108000, \"minimum_shift_hours\": 4,"
  printf "\"cover\": [{\"time\": \"07:00-13:00\", \"people\": 20}], \"staff\": ["
  for (p = 0; p < 200; p++) {
    on = off = weeks = ""
    for (d = 0; d < 5; d++) {
      day = days[(p + d) % 7 + 1]
      on = on sprintf("%s\"%s 07:00-13:00\"", d ? "," : "", day)
      off = off sprintf("%s\"%s 06:00-07:00\",\"%s 13:00-14:00\"", d ? "," : "", day, day)
    }
    for (w = 0; w < p % 53; w++) weeks = weeks (w ? "," : "") "{\"rostered\": 40, \"lost\": 4}"
    printf "%s{\"name\": \"P%d\", \"rate\": 15, \"shifts\": [%s],", p ? "," : "", p, on
    printf "\"off_register_shifts\": [%s], \"recent_weeks\": [%s]}", off, weeks
  }
  print "]}"
}' > mixed.json

"$PROGRAM" mixed.json > out
even=$(grep -Ec '^P[0-9]+ +40:00 +36:00 +4:00 +0:00 +10\.0% +10\.0% ' out)
[ "$even" = 200 ] || { echo "only $even of 200 old hands and newcomers lost a tenth"; exit 1; }

# The highest rate, the longest shift and the last week that are accepted, shaved by the minute.
cat > extreme.json <<'JSON'
{
  "week_starts": "9998-12-31", "time_zone": "America/Chicago",
  "budget": 0, "minimum_shift_hours": "0:01", "step_minutes": 1,
  "notice": {"given": "0001-01-01T00:00", "owed_hours": 0, "late_pay_percent": 99},
  "cover": [{"time": "23:59-23:58", "people": 0}],
  "staff": [{"name": "Max", "rate": 10000000, "guaranteed_hours": 1, "shifts": ["wed 23:59-23:58"]}]
}
JSON

code=0
"$PROGRAM" < extreme.json > out || code=$?
[ "$code" = 1 ] || { echo "expected exit code 1, but got $code"; exit 1; }
expect_line '^Saving not made +10000000\.00$'
