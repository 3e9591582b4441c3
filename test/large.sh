#!/bin/sh
# Runs the built program on many rows, clients and commits. If a commit looked at every
# subscription, or a query stepped over every deleted row, this would take many minutes.
set -eu

rows=200000
clients=20000

awk -v rows=$rows 'BEGIN {
  print "index jobs due"
  for (i = 0; i < rows; i++) print "put w jobs " i " due=" i
  print "commit w"
}' | "$PROGRAM" db > out

# A worker drains the queue. Each other client watches one job, so it hears of just one commit.
awk -v rows=$rows -v clients=$clients 'BEGIN {
  print "subscribe worker next: bottom 3 jobs by due"
  for (i = 0; i < clients; i++) print "subscribe c" i " job: get jobs " i
  for (i = 0; i < rows; i++) print "delete w jobs " i "\ncommit w"
}' | "$PROGRAM" db > out
test "$(grep -c '"client":"worker"' out)" = $((rows + 1))
test "$(grep -c '"client":"c' out)" = $((clients * 2))

# A client that last saw the full queue is told to remove every job, before and after a checkpoint.
printf 'reconnect late at 1 all: range jobs by due\ncompact 1\n' > script
for _ in before after; do
  "$PROGRAM" db script > out
  test "$(grep -o '"at":0,"key"' out | wc -l)" -eq $rows
done

echo compact | "$PROGRAM" db > out
test "$(wc -c < db/journal)" -lt 1000
