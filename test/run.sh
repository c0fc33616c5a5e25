#!/bin/sh
# Runs the built program on real pipes and threads.
set -eu

cat > row.csv <<END
location,A,B,C,D
west,0,2,4,6
east,6,4,2,0
END

report() { echo "{\"station\":\"$1\",\"time\":$2}"; }

# The update has to come while the input is still open.
mkfifo reports updates
"$PROGRAM" watch row.csv --deadline 1m < reports > updates &
exec 3> reports 4< updates
{ report D 10; report C 12; report B 14; report A 16; } >&3
timeout 60 head -n 1 <&4 > first
exec 3>&-
wait $!
grep -F '"status":"early","evidence":4,"location":"east","origin":10.000' first
