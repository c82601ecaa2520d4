#!/bin/sh
# Tests the output and exit codes of the built program, $PROGRAM. It runs in an empty folder.
set -eu
. "$(dirname "$0")/expect.sh"

printf 'resource db 1\njob close 0 0 31 * * takes=1h uses=db pinned\n' > jobs
expect_exit 0 "$PROGRAM" jobs --year 2027
expect_line out '1 job, 7 runs'

# The machine's time zone makes no difference.
mv out expected
expect_exit 0 env TZ=NZST-12NZDT "$PROGRAM" jobs --year 2027
diff expected out

expect_exit 2 "$PROGRAM" missing
expect_line err 'no such file or folder'

expect_exit 3 sh -c '"$PROGRAM" jobs > /dev/full'
expect_line err 'the output is incomplete'

expect_exit 0 "$PROGRAM" --help
expect_line out usage
