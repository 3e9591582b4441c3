#!/bin/sh
# Tests the output and exit codes of the built program, $PROGRAM. It runs in an empty folder.
set -eu

printf 'put w t 1 n=2\ncommit w\nquery get t 1\n' > script
"$PROGRAM" db script > out
diff - out <<'END'
{"committed":{"writer":"w","version":1}}
{"result":{"version":1,"rows":[{"key":1,"fields":{"n":2}}]}}
END

code=0
echo nonsense | "$PROGRAM" db 2> err || code=$?
test "$code" = 1
grep -q 'line 1, column 1: expected a command' err
