#!/bin/sh
# Runs the built program, $PROGRAM, on the most extreme chain with the largest overrun. That takes
# about as long as all of large.sh, so it runs beside it.
set -eu
. "$(dirname "$0")/expect.sh"

"$PROGRAM" "$(dirname "$0")/extreme_chain.jobs" --year 9999 --overrun 100 > out
expect_line out '^  endless +yearly +367d -> 367d +525600 -> 525600$'
