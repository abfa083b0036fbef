#!/bin/sh
# Floods the built program through a named pipe, and checks that it still weighs a truck.
set -e

mkfifo scale
"$PROGRAM" -f yard init
timeout 120 "$PROGRAM" -f yard run --scale scale &
recorder=$!
trap 'kill $recorder' EXIT

# A day's readings at ten a second, and then a 20 MB line.
timeout 60 sh -c 'yes 0 | head -n 864000 > scale; head -c 20000000 /dev/zero > scale'

# More callers than the recorder accepts at once ask for the same weighing.
yes 30000 > scale &
callers=
for caller in $(seq 100); do
  "$PROGRAM" -f yard arrive AB12 dump > "answer.$caller" &
  callers="$callers $!"
done
for caller in $callers; do wait "$caller"; done

test "$(cat answer.* | grep -c '^Visit 1: AB12')" = 1
test "$(cat answer.* | grep -c '^Already recorded. Visit 1: AB12')" = 99
