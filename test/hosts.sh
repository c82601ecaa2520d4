#!/bin/sh
# Times the built program, $PROGRAM, on files with a resource for each host. It compares processor
# times with each other, so a slow or a busy machine doesn't fail it.
set -eu

# Runs the program on a file, and prints the milliseconds of processor time that it took.
cost() (
  "$PROGRAM" "$@" --year 2027 > out || exit 1
  times > used
  awk -F '[ms ]+' 'NR == 2 { printf "%d\n", (($1 + $3) * 60 + $2 + $4) * 1000 }' used
)

expect_within() {
  [ "$2" -le $(($3 * $4)) ] || { echo "$1 took $2 ms, which is over $3 times $4 ms"; exit 1; }
}

# Each host has a check every minute, and a nightly backup in three steps.
awk 'BEGIN {
  print "resource nas 4"
  for (h = 0; h < 100; h++) {
    print "resource host" h, 2
    print "job ping" h, "* * * * * takes=1m pinned uses=host" h
    print "job dump" h, "0 0 * * * takes=20m move=3h uses=host" h
    print "job zip" h, "20 0 * * * takes=10m move=3h uses=host" h, "after=dump" h
    print "job send" h, "30 0 * * * takes=15m move=3h uses=nas,host" h, "after=zip" h
  }
}' > backups
plain=$(cost backups)
planned=$(cost backups --overrun 10)
expect_within 'planning for overruns' "$planned" 4 "$plain"

# Prints a file of hosts that share nothing, each with a chain on these days that can't get clear.
separate_hosts() {
  awk -v hosts="$1" -v days="$2" 'BEGIN {
    for (h = 0; h < hosts; h++) {
      print "resource host" h, 1
      print "job ping" h, "*/2 * * * * takes=1m pinned uses=host" h
      for (s = 0; s < 4; s++) {
        after = s ? "after=step" h "_" (s - 1) : ""
        print "job step" h "_" s, 10 * s, 1, days, "takes=10m move=10m uses=host" h, after
      }
    }
  }'
}

# However many resources there are, each should cost about the same. So five times the hosts may
# take five times as long, and this allows twice that.
for days in '* * *' '1,15 * mon'; do
  separate_hosts 20 "$days" > few
  separate_hosts 100 "$days" > many
  few=$(cost few --overrun 10)
  many=$(cost many --overrun 10)
  expect_within "100 hosts on '$days'" "$many" 10 "$few"
done
