#!/bin/sh
# The sequencer runs a whole day's list while the worker is down. Then the worker has to catch up
# in seconds. This starts in an empty folder, and $PROGRAM is the built program.
set -eu
here=$(dirname "$0")
demo=$here/../demo

mkdir lab
sed 's/"target": [0-9]*/"target": 10000/; s/"interval": 6/"interval": 50/; s/: 48/: 16/g
  s/"wait_ms": 500/"wait_ms": 5000/; s/"instruments"/"list_size": 40000, &/' \
  "$demo/plan.json" > lab/plan.json

# Runs the worker until it lists this number, and then the apparatus until it has run the list.
take_turns() {
  timeout 60 "$PROGRAM" run lab > out &
  until grep -qs "^$1 " lab/out/requests.txt; do
    kill -0 $!
    sleep 0.1
  done
  kill $!
  wait $! 2> /dev/null || true
  python3 "$demo/lab.py" lab --idle 0.5 --pause 0 --mishaps 0 >> truth
}

take_turns 0
take_turns 30000
timeout 20 "$PROGRAM" run lab > out
"$PROGRAM" results lab > results.csv
python3 "$here/check_results.py" lab/plan.json truth results.csv

# Then one log is replaced by another, which has a different reading for every shot.
sed -i 's/ .*/ 7/' lab/in/readings/field.log
timeout 20 "$PROGRAM" run lab > out 2> err &
until [ -s lab/out/requests.txt ]; do
  kill -0 $!
  sleep 0.1
done
kill $!
wait $! 2> /dev/null || true
"$PROGRAM" results lab > results.csv
[ "$(grep -c ',doubtful,,,,more than one field reading,,,$' results.csv)" = "$(wc -l < truth)" ]
