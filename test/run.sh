#!/bin/sh
# Runs a large storm through the built program, $PROGRAM, and audits the story that it prints.
set -eu

"$PROGRAM" storm 50000 --seed 3 > story

# After the tick, a line has a role, a node, a verb and a reference.
awk '
  function refuse(why) { print why ": " $0; failed = 1; exit 1 }
  $2 == "owner" && $4 == "stores" {
    if (($3, $5) in stored) refuse("stored twice")
    stored[$3, $5]; copies[$5]++
  }
  $4 == "reports" && $6 == "confirmed" {
    if (copies[$5] < 2) refuse("confirmed without a majority")
    confirmed[$5]; told[$3, $5]
  }
  $4 == "reports" && $6 == "provisional" && (($3, $5) in told) { refuse("taken back") }

  # A table has a reference, an object and a status at the start of each row.
  $1 == "reference" { tables++ }
  $1 ~ /^T[0-9]+$/ {
    if ((tables, $1) in listed) refuse("listed twice")
    listed[tables, $1]; rows++
    if (($3 == "confirmed") != ($1 in confirmed)) refuse("the table and the story disagree")
  }
  $2 == "fallback" && $4 == "holds" { held++; hints++ }
  $2 == "fallback" && $4 == "drops" {
    sub(/,$/, "", $5)
    if (!(($8, $5) in stored)) refuse("dropped before its owner had it")
    hints--
  }
  END {
    if (failed) exit 1
    if (tables != 2 || rows != 100000) refuse("the tables leave records out")
    for (reference in confirmed) if (copies[reference] == 3) complete++
    if (complete != 50000 || held == 0 || hints != 0) refuse("the storm left work undone")
  }
' story

# A backlog builds up while two of the three owners are down, and none of it is confirmed early.
{
  printf 'crash 1\ncrash 2\n'
  seq 5000 | sed 's/.*/write 4 T& amphora Dusted/'
  printf 'wait 500\nrecover\n'
} | "$PROGRAM" run - > backlog
test "$(sed '/all faults end/q' backlog | grep -c 'fallback 3 holds')" = 10000
test "$(sed '/all faults end/q' backlog | grep -c confirmed)" = 0
test "$(grep -c confirmed backlog)" = 5000

# The longest wait is over at once when there's nothing left to do.
printf 'write 4 T1 amphora Dusted\nwait 4294967295\n' | timeout 30 "$PROGRAM" run - --nodes 1000 > idle
test "$(tail -n 1 idle)" = '4294967295  messages: 6 sent, 0 repeated, 0 lost'

# Each of 50,000 objects is left on one owner, and all are read and repaired at once.
{
  printf 'weather 100 0 1\n'
  seq 50000 | sed 's/.*/write 0 T& vase-& Dusted/'
  printf 'wait 1\ncrash 1\nweather 0 0 1\n'
  seq 50000 | sed 's/.*/read 2 vase-&/'
  printf 'wait 4\n'
} | timeout 60 "$PROGRAM" run - --nodes 3 > reads
test "$(grep -c 'node 2 repairs' reads)" = 50000
test "$(grep -c 'node 2 finishes .* (1 treatment)' reads)" = 50000

# One history of 50,000 treatments, all in need of repair, is listed in order.
{
  printf 'crash 1\ncrash 2\n'
  seq 50000 -1 1 | sed 's/.*/write 4 T& amphora Dusted/'
  printf 'wait 2\ncrash 4\nrestart 1\nread 3 amphora\nwait 4\n'
} | timeout 60 "$PROGRAM" run - > history
test "$(grep -c 'node 3 repairs' history)" = 50000
test "$(sed -n 's/^T\([0-9]*\) *Dusted$/\1/p' history)" = "$(seq 50000)"

# A node reads each of 100,000 objects just after writing to it, and finds that treatment without
# searching the others.
{
  printf 'weather 20 20 8\n'
  seq 100000 | sed 's/.*/write 4 T& vase-& Dusted\nread 4 vase-&/'
  printf 'recover\n'
} | timeout 60 "$PROGRAM" run - > own
test "$(grep -c 'node 4 includes its own T\([0-9]*\) in read \1$' own)" = 100000
test "$(grep -c 'node 4 finishes .* (1 treatment)' own)" = 100000
