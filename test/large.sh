#!/bin/sh
# Runs more than a large team would have: 600 zones that all change, and 200,000 appointments.
set -eu

. "$(dirname "$0")/helpers.sh"

write_rules() {
  awk -v spring="$1" 'BEGIN {
    for (zone = 0; zone < 600; zone++) {
      print "zone Z" zone "\nbase -05:00"
      print "save +01:00 on the " spring " at 02:00 from 2020"
      print "save +00:00 on the last Sunday in October at 02:00 from 2020"
    }
  }'
}

write_rules "first Sunday in April" > old
write_rules "second Sunday in March" > new

# The new gap is on March 12, 2028, and the editions agree again on April 2.
awk 'BEGIN {
  print "id,zone,pin,time"
  split("03-11 03-12 03-13 04-03", days, " ")
  for (row = 0; row < 200000; row++) print row ",Z" row % 600 ",wall,2028-" days[row % 4 + 1] " 02:30"
}' > booked

expect_exit 1 "$PROGRAM" old new booked
test "$(tail -n 1 out)" = \
  "200,000 appointments: 100,000 unchanged, 50,000 shifted, 0 newly ambiguous, 50,000 now impossible"
test "$(grep -c 'has 7,970 more stretches after 2029' out)" = 600

# A placeholder date adds its own row to the report, and no other line.
line_count=$(wc -l < out)
{ cat booked; echo "undated,Z0,wall,9999-12-31 00:00"; } > undated
expect_exit 1 "$PROGRAM" old new undated
test "$(wc -l < out)" -eq $((line_count + 1))

# However many rows are bad, each is named.
sed 's/,wall,/,floating,/' booked > bad
expect_exit 2 "$PROGRAM" old new bad
test ! -s out
test "$(grep -c 'expected the pin' err)" = 200000

# Every other pair of rows is joined by ditto marks, and the rest have a rule under another heading.
awk '{ print $0 "," (NR == 1 ? "rrule" : NR % 4 < 2 ? "\"" : "FREQ=DAILY") }' booked > bad
expect_exit 2 "$PROGRAM" old new bad
test ! -s out
test "$(grep -c 'may have swallowed a row' err)" = 50000
test "$(grep -c '("rrule") is ignored' err)" = 100000

# A series of the greatest length in each zone. Every one meets the new gap in each of its 28 years.
awk 'BEGIN {
  print "id,zone,pin,time,repeat"
  for (row = 0; row < 600; row++) print row ",Z" row ",wall,2028-01-01 02:30,FREQ=DAILY;COUNT=10000"
}' > series
expect_exit 1 "$PROGRAM" old new series
test "$(tail -n 1 out)" = \
  "600 appointments: 0 unchanged, 0 shifted, 0 newly ambiguous, 600 now impossible"
test "$(grep -c 'of 10000  *now impossible' out)" = $((600 * 28))
test "$(grep -c 'more stretches after 2056' out)" = 600

# The same series with every day cancelled but March 12, 2028, and then with that one too.
write_cancelled() {
  awk -v kept="$1" 'BEGIN {
    split("31 28 31 30 31 30 31 31 30 31 30 31", lengths, " ")
    for (year = 2028; year <= 2055; year++)
      for (month = 1; month <= 12; month++)
        for (day = 1; day <= lengths[month] + (month == 2 && year % 4 == 0); day++) {
          date = sprintf("%d-%02d-%02d", year, month, day)
          if (date != kept) days = days "," date
        }
    cell = "\"" substr(days, 2) "\""
  }
  { print $0 "," (NR == 1 ? "except" : cell) }' series
}

write_cancelled 2028-03-12 > cancelled
expect_exit 1 "$PROGRAM" old new cancelled
test "$(grep -c ' of 10000 ' out)" = 600
test "$(grep -c ' 72 of 10000  now impossible' out)" = 600
test "$(grep -c 'more stretches after 2029' out)" = 600

write_cancelled none > cancelled
expect_exit 0 "$PROGRAM" old new cancelled
test "$(grep -c ' 0 of 10000  unchanged' out)" = 600
