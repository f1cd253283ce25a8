#!/bin/sh
# Runs the built program, $PROGRAM, on the files in example/.
set -eu
example=$(dirname "$0")/../example

"$PROGRAM" "$example/roads.csv" "$example/0800.csv" --usual rush_hour --now 2027-01-08T08:00:00Z --queues > out
diff - out <<'END'
road,from,to,first_segment,last_segment,seconds
the M7 eastbound,Ashby,Cedar Park,203,207,305
the Ring Road clockwise,the hospital,Station Road,304,306,390
END
