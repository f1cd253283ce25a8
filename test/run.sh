#!/bin/sh
# Runs the built program, $PROGRAM, on the files in example/.
set -eu
example=$(dirname "$0")/../example

"$PROGRAM" "$example/roads.csv" "$example/0800.csv" --usual rush_hour --now 2027-01-08T08:00:00Z --queues > out
diff - out <<'END'
road,from,to,first_segment,last_segment,seconds
the M7 eastbound,Ashby,Cedar Park,203,207,305
the Ring Road clockwise,the hospital,Station Road,304,306,390
END

# The first bulletin that README.md shows, which has no notes.
"$PROGRAM" "$example/roads.csv" "$example/0820.csv" --usual rush_hour --now 2027-01-08T08:20:00Z > out 2>&1
diff - out <<'END'
Castle Street is closed between the market and the river.
New delays of 17 minutes on the M7 eastbound between Ashby and Cedar Park.
END

# The morning that README.md begins, here in a tighter slot and with a major jam.
bulletin() {
  "$PROGRAM" "$example/roads.csv" "$example/$1$2.csv" --usual rush_hour --words 45 --state state \
    --major 10 --now "2027-01-08T$1:$2:00Z"
}

{ bulletin 08 00; bulletin 08 20; bulletin 08 40; bulletin 09 00; bulletin 09 20; } > out
diff - out <<'END'
New delays of 7 minutes on the Ring Road clockwise between the hospital and Station Road.
New delays of 5 minutes on the M7 eastbound between Ashby and Cedar Park.
Castle Street is closed between the market and the river.
Delays have grown to 17 minutes on the M7 eastbound between Ashby and Cedar Park.
The Ring Road clockwise is back to normal between the hospital and Station Road.
Castle Street has reopened between the market and the river.
Earlier delays may remain on the M7 eastbound between Ashby and Cedar Park.
Delays of 15 minutes continue on the M7 eastbound between Ashby and Cedar Park.
New delays of 3 minutes on Castle Street between the market and the river.
Delays have eased to 6 minutes on the M7 eastbound between Birch Cross and Cedar Park.
Delays have grown to 5 minutes on Castle Street between the market and the river.
END

# A sign-off, and one that isn't UTF-8.
sign_off() {
  "$PROGRAM" "$example/roads.csv" "$example/0800.csv" --usual rush_hour \
    --now 2027-01-08T08:00:00Z --sign-off "$1"
}

sign_off "More travel news in twenty minutes." > out
diff - out <<'END'
New delays of 7 minutes on the Ring Road clockwise between the hospital and Station Road.
New delays of 5 minutes on the M7 eastbound between Ashby and Cedar Park.
More travel news in twenty minutes.
END

code=0
sign_off "$(printf 'caf\351')" > out 2> notes || code=$?
test "$code" = 2
test ! -s out
grep -q -e --sign-off notes

# The bridge is as slow as ever, which would only be news at midday.
cat "$example/0800.csv" | "$PROGRAM" "$example/roads.csv" - --usual midday --now 2027-01-08T08:00:00Z > out
grep -q "New delays of 3 minutes on the Harbour Bridge" out

# A closure that has expired is kept until its note can be written.
expire() {
  echo segment,kmh,vehicles,time |
    "$PROGRAM" "$example/roads.csv" - --usual rush_hour --state expiring --now 2027-01-08T11:00:00Z
}

"$PROGRAM" "$example/roads.csv" "$example/0820.csv" --usual rush_hour --state expiring \
  --now 2027-01-08T08:20:00Z > out
expire > first 2> /dev/full
expire > second 2> notes
cmp first second
grep -q "dropped an unconfirmed closure: Castle Street" notes
expire > out 2> notes
if grep dropped notes; then exit 1; fi
