#!/bin/bash
# What has already happened in a run mustn't slow the rest of it. So whatever a scenario is made of,
# one that's 16 times as long should take about as much CPU time as 16 short ones.
set -eu

TIMEFORMAT=%3U
status=0

# Prints the CPU milliseconds that it takes to play a scenario this many times.
cpu_time() {
  { time for _ in $(seq "$2"); do "$PROGRAM" run "$1" --writes > out || [ $? = 1 ] || return 1; done
  } 2> seconds
  echo $((10#$(tr -dc 0-9 < seconds)))
}

# Takes a title, a size, and the awk code that prints a scenario of size n.
expect_pace() {
  awk -v n="$2" "BEGIN { $3 }" > short
  awk -v n=$((16 * $2)) "BEGIN { $3 }" > long
  short=$(cpu_time short 16)
  long=$(cpu_time long 1)

  # The margin is for noise and caches. Time that grew as the square would be 16 times as much.
  if ((long > 3 * short)); then
    echo "$1: one long run took $long ms, and 16 short ones took $short ms"
    status=1
  fi
}

expect_pace "writes to many circuits" 12000 '
  for (i = 0; i < n; i++) print "at", i, "assign", 3 * i, "acme"'

expect_pace "writes to one circuit" 8000 '
  for (i = 0; i < n; i++) print "at", i, "assign 1 customer" i'

expect_pace "writes on a flaky network" 6000 '
  for (i = 0; i < n; i++) print "at", 5 * i, "assign", 3 * i, "acme"
  for (i = 0; i < n; i += 100) print "at", 5 * i, "flaky 20% for 40"'

expect_pace "writes, and then a stall with a backlog" 2000 '
  for (i = 0; i < n; i++) print "at 0 assign", 3 * i + 1, "acme"
  for (i = 1; i <= 3; i++) print "at", 5 * n, "crash a" i
  print "at", 5 * n, "crash b3"
  for (i = 0; i < n; i++) print "at", 5 * n + 20 * i, "assign", 3 * i + 1, "globex"'

expect_pace "writes among brief outages, restarts and idle alarms" 4000 '
  for (i = 0; i < n; i++) print "at", 5 * i, "assign", 3 * i, "acme"
  for (i = 0; i < n; i += 100) {
    print "at", 5 * i, "isolate a2 for 40\nat", 5 * i, "suspect a5"
    print "at", 5 * i + 250, "crash a1\nat", 5 * i + 290, "restart a1"
  }'

# A repair has to copy its chain's log, so that stays short here, and only the manager's grows.
expect_pace "repairs" 8000 '
  print "chains 2\nmembers 1\nspares 0"
  for (i = 0; i < n; i++) print "at", 200 * i, "suspect b1"'

expect_pace "windows and refills" 400 '
  print "chains 2\nmembers 2\nspares 0"
  for (i = 0; i < n; i++) {
    print "at", 800 * i, "isolate b" (2 - i % 2), "for 500"
    print "at", 800 * i, "refill all for 86400000"
  }'

expect_pace "refills that are called off" 400 '
  print "chains 2\nmembers 2\nspares 0\nat 0 isolate b2 for 500"
  for (i = 2; i < n; i++) {
    print "at", 400 * i, "refill all for 86400000"
    print "at", 400 * i + 50, "cancel all"
  }'

exit $status
