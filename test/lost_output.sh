#!/bin/sh
# A timing sheet that couldn't be written must never look like a success, or like an unsafe plan.
set -u
[ -w /dev/full ] || { echo "there's no /dev/full" > "$SKIP_FILE"; exit 0; }

"$PROGRAM" plan "$(dirname "$0")/../examples/harbor-avenue.json" > /dev/full 2> errors
[ $? = 3 ] && grep "the output is incomplete" errors
