#!/bin/sh
# A clock was stuck for a week, and the worker still has to start in seconds, each time. This starts
# in an empty folder, and $PROGRAM is the built program.
set -eu
here=$(dirname "$0")

# Runs the worker until it has published a request.
start() {
  rm -f lab/out/requests.txt
  timeout -s KILL 20 "$PROGRAM" run lab > out 2> err &
  until [ -s lab/out/requests.txt ]; do
    kill -0 $!
    sleep 0.1
  done
  kill $!
  wait $! 2> /dev/null || true
}

mkdir -p lab/in/readings
cp "$here/../demo/plan.json" lab
awk 'BEGIN { for (i = 0; i < 200000; i++) printf "0 %.6f\n", 9.5 + rand() }' \
  > lab/in/readings/laser.log
start
start

# The clock is shared, so the sequencer's lines can all have that time too.
awk 'BEGIN { for (i = 0; i < 200000; i++) print 0, 1000 + i }' > lab/in/sequencer.log
start
start
