#!/bin/sh
# Runs the built program, $PROGRAM, on many jobs and on the largest numbers that it accepts.
set -eu
. "$(dirname "$0")/expect.sh"

# 1,000 jobs at midnight, on 10 resources. Each resource has just enough room for its 100 jobs: two
# at a time, in the 50 places that are 5 minutes apart.
awk 'BEGIN {
  for (r = 0; r < 10; r++) print "resource r" r, 2
  for (j = 0; j < 1000; j++) print "job j" j, "0 0 * * * takes=5m move=+245m uses=r" j % 10
}' > crowd
"$PROGRAM" crowd --year 2028 > out
expect_line out '1,000 jobs, 366,000 runs'
expect_line out '^Worst remaining pileups: none$'
[ "$(grep -c '100 -> 2 ' out)" = 10 ]

# With 20% overruns the places are 6 minutes apart, and the last is 294 minutes after midnight.
sed 's/+245m/+294m/' crowd > slow_crowd
"$PROGRAM" slow_crowd --year 2028 --overrun 20 > out
expect_line out 'runs, planned for 20% overruns$'
[ "$(grep -c ' 4h54m later ' out)" = 20 ]
[ "$(grep -c '100 -> 2 ' out)" = 10 ]

cat > extremes <<'END'
resource small 1
resource large 9007199254740992
resource tiny 1
job huge    0 0 * * *           takes=1m   uses=tiny:9007199254740992    move=1d
job endless * * * * *           takes=366d uses=small,large:17000000000  move=9999999d
job yearly  0 0 1 1 *           takes=366d uses=small                    move=400d
job often   */2 * * * mon-fri   takes=1m   uses=small                    move=7d
job mondays 0 0-11 * * mon      takes=200d uses=small                    move=7d
END
for options in '--year 1' '--year 9999' '--year 1 --overrun 100' '--year 9999 --overrun 100'; do
  "$PROGRAM" extremes $options > out
  expect_line out '^  tiny +9007199254740992 of 1 +365 '
  expect_line out '^  large .* 8959680000000000 -> 8959680000000000 '
  expect_line out '^  endless +366d +1m +525600 '
done

# 1,000 jobs at midnight, in chains of five, with 20 chains to a resource. Each chain has to spread
# out, and then to move as one until the 100 jobs are two at a time.
awk 'BEGIN {
  for (r = 0; r < 10; r++) print "resource r" r, 2
  for (j = 0; j < 1000; j++) {
    after = j % 5 ? "after=j" (j - 1) : ""
    print "job j" j, "0 0 * * * takes=5m move=+245m uses=r" int(j / 5) % 10, after
  }
}' > chains
timeout 60 "$PROGRAM" chains --year 2028 > out
expect_line out '^Worst remaining pileups: none$'
[ "$(grep -c ' 5m -> 0m  366 -> 0$' out)" = 800 ]

# extreme_overrun.sh tries this file with an overrun.
for options in '--year 1' '--year 9999'; do
  "$PROGRAM" "$(dirname "$0")/extreme_chain.jobs" $options > out
  expect_line out '^  endless +yearly +367d -> 367d +525600 -> 525600$'
done

# Orders can only get clear by pushing 1,000 reports, which also come after rates.
awk 'BEGIN {
  print "resource db 1"
  print "job billing 0 0 * * * takes=1h uses=db pinned"
  print "job orders 0 0 * * * takes=30m uses=db move=+2h"
  print "job rates 0 0 * * * takes=30m move=+2h"
  for (j = 0; j < 1000; j++) print "job report" j, "30 0 * * * takes=10m move=+2h after=orders,rates"
}' > reports
timeout 60 "$PROGRAM" reports --year 2027 > out
[ "$(grep -c ' 1h later ' out)" = 1001 ]
timeout 60 "$PROGRAM" reports --year 2027 --overrun 20 > out
[ "$(grep -c ' 1h12m later ' out)" = 1001 ]
