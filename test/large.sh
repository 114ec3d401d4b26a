#!/bin/sh
# Runs the built program on 150 computers in a storm of faults, on the largest numbers that a
# scenario may have, and on 10,000 computers in racks. Then it runs large nights with second copies,
# and with priorities.
set -eu

{
  for i in $(seq 0 149); do echo "node n$i memory=2000 disk=10"; done
  for i in $(seq 0 149); do echo "neighbors n$i n$(((i + 1) % 150)) n$(((i + 2) % 150))"; done
  for i in $(seq 0 10 149); do echo "burst n$i rate=50 at=$i for=200"; done
  echo "faults drop=10 repeat=5 delay=2 at=0 for=9000"
  echo "crash n1 at=150 for=1000000000"
} > storm
"$PROGRAM" storm > out
grep -q '^150,000 blocks recorded' out
grep -q "in n1's memory when it crashed" out

# Every block is listed, as either written or lost.
listed=$(awk '/^    / { for (i = 1; i <= NF; i++) { n = split($i, ends, "-"); sum += ends[n] - ends[1] + 1 } }
  END { print sum }' out)
[ "$listed" = 150000 ] || { echo "the report lists $listed blocks"; exit 1; }

most=1000000000
"$PROGRAM" > out <<END
node A memory=$most disk=1 reserve=$most
node B memory=$most disk=$most
neighbors A B
timing latency=$most
faults repeat=100 delay=$most at=$most for=$most
burst A rate=1000 at=$most for=$most every=$most
crash B at=$most for=$most
END
grep -q '^1,000 blocks recorded, 1,000 written and 0 lost' out

# Each of 2,500 racks of four has a burst and a short crash, which alone lose 30 blocks. A computer
# that's in no rack is down throughout, and costs them nothing.
awk 'BEGIN {
  print "node Z memory=1 disk=1\ncrash Z at=0 for=1000"
  for (r = 0; r < 2500; r++) {
    for (i = 0; i < 4; i++) print "node r" r "-" i " memory=40 disk=1"
    for (i = 1; i < 4; i++) print "neighbors r" r "-" (i - 1) " r" r "-" i
    print "burst r" r "-0 rate=4 at=0 for=20\ncrash r" r "-1 at=22 for=3"
    print "burst r" r "-0 rate=1 at=20 for=100"
  }
}' > racks
"$PROGRAM" racks > out
grep -q '^450,000 blocks recorded, 375,000 written and 75,000 lost' out

sed 's/disk=10$/disk=10 copies=2/' storm | "$PROGRAM" > out
grep -q '^150,000 blocks recorded, 149,910 written and 90 lost' out

# Two memories that are full of each other's blocks don't make each tick slow.
"$PROGRAM" > out <<END
node A memory=300000 disk=1 copies=2
node B memory=300000 disk=1
neighbors A B
burst A rate=200000 at=0 for=1
burst B rate=300000 at=20 for=1
burst A rate=200000 at=21 for=1
END
grep -q '^700,000 blocks recorded, 600,023 written' out

# A crash for good, with the longest round trip, leaves every copy waiting but loses nothing.
"$PROGRAM" --losses > out <<END
node A memory=1000 disk=1 copies=2
node B memory=$most disk=$most
neighbors A B
timing round_trip=$most patience=$most
burst A rate=900 at=0 for=1
crash A at=600 for=$most
END
grep -qx 'Lost blocks: none' out

# With priorities, no discard searches the memory. Each of these has many blocks to pass over: the
# real burst's, a source run's, those that have been sent off, and those that have a twin.
"$PROGRAM" --losses > out <<END
node A memory=200000 disk=1
burst A rate=3 at=0 for=100000
burst A rate=5 at=100000 for=40000 priority=1
END
printf 'Lost blocks:\nA, 160,000 event blocks discarded by A\n    140000-299999\n' | cmp - out

"$PROGRAM" --losses > out <<END
node A memory=400000 disk=1
calibration A rate=200000 at=0 for=1
calibration A rate=200000 at=0 for=1 priority=1
burst A rate=200000 at=0 for=1
END
printf 'Lost blocks:\nA, 199,999 calibration blocks discarded by A\n    1-199999\n' | cmp - out

"$PROGRAM" --losses > out <<END
node A memory=400000 disk=1 reserve=200000
node B memory=$most disk=1
neighbors A B
burst A rate=200000 at=0 for=1
burst A rate=200000 at=0 for=1 priority=1
burst A rate=150000 at=3 for=1 priority=1
END
grep -qx 'Lost blocks: none' out

"$PROGRAM" --losses > out <<END
node A memory=300000 disk=1 copies=2
node B memory=300000 disk=1
neighbors A B
burst A rate=100000 at=0 for=1
burst A rate=100000 at=0 for=1 priority=2
burst B rate=300000 at=20 for=1 priority=1
burst A rate=200000 at=21 for=1 priority=1
END
cmp - out <<END
Lost blocks:
A, 99,978 event blocks discarded by A
    22-99999
B, 99,999 event blocks of priority 1 discarded by B
    200000-299998
END
