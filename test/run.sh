#!/bin/sh
# Runs the built program, $PROGRAM, against the demo's apparatus. It starts in an empty folder.
set -eu
here=$(dirname "$0")
demo=$here/../demo
apparatus=
trap '[ -z "$apparatus" ] || kill $apparatus' EXIT

# Starts the apparatus on lab/. The worker's exit says when it's done, so it may idle for long.
start_apparatus() {
  python3 -u "$demo/lab.py" lab --idle 60 "$@" > truth &
  apparatus=$!
}

finish_and_check() {
  timeout 200 "$PROGRAM" run lab > out 2> err || { tail err; exit 1; }
  kill $apparatus
  wait $apparatus 2> /dev/null || true
  apparatus=
  "$PROGRAM" status lab | grep -q 'Every setting has reached its target'
  "$PROGRAM" results lab > results.csv
  python3 "$here/check_results.py" lab/plan.json truth results.csv
  check_recount
  check_keep
  rm -r lab
}

# A recount has to give the averages of `status`. Without the pictures, it has to name every shot.
check_recount() {
  "$PROGRAM" status lab | awk '/^hold/ { print $1, $3, $3, $7, $8 }' > expected
  timeout 60 "$PROGRAM" recount lab > out 2> err
  awk '/^hold/ { print $1, $2, $3, $4, $5 }' out | diff expected -
  [ ! -s err ]

  rm -r lab/in/pictures
  awk -F, '$4 == "accepted" || $4 == "passed" { print "shot " $1 }' results.csv > expected
  timeout 60 "$PROGRAM" recount lab > out 2> err
  cut -d ' ' -f 1,2 err | cmp expected -
}

# With room to spare, tries to keep each shot whose reading or light was wrong.
check_keep() {
  cp lab/plan.json plan.json
  sed -i 's/"target": [0-9]*/&00/' lab/plan.json
  : > kept
  for number in $(awk '$3 == "unlock-laser" || $3 == "flash" { print $1 }' truth); do
    if timeout 60 "$PROGRAM" keep lab "$number" > out 2> err; then
      echo "$number" >> kept
    else
      grep -q "shot $number can't be kept" err
    fi
  done

  echo "  $(wc -l < kept) kept"
  "$PROGRAM" results lab > results.csv
  python3 "$here/check_results.py" plan.json truth results.csv kept
}

# Writes the demo's plan, as changed by a sed script. The wait is long enough for a busy machine.
new_lab() {
  mkdir lab
  sed -e 's/"wait_ms": 500/"wait_ms": 5000/' -e "$1" "$demo/plan.json" > lab/plan.json
}

echo "the demo, with the worker killed three times"
new_lab ''
start_apparatus --pause 0.05
for seconds in 0.3 0.7 0.5; do
  code=0
  # Without --foreground, timeout kills itself too, and returns while the worker still has its lock.
  timeout --foreground -s KILL $seconds "$PROGRAM" run lab > out 2> err || code=$?
  [ $code = 137 ] || { cat err; exit 1; }
done
finish_and_check

echo "30,000 shots, which is a day of a real lab's work"
new_lab 's/"target": [0-9]*/"target": 10000/; s/"interval": 6/"interval": 50/; s/: 48/: 16/g
  s/"instruments"/"list_size": 5000, &/'
start_apparatus --pause 0 --mishaps 0.002
finish_and_check

echo "pictures of a million pixels"
new_lab 's/"target": [0-9]*/"target": 2/; s/"atoms_per_pixel": 500/"atoms_per_pixel": 1/
  s/: 48/: 1024/g'
start_apparatus --pause 0 --mishaps 0
finish_and_check
