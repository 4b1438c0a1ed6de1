#!/bin/sh
# Runs each command on a street far longer than any real one, and on numbers at their limits.
set -eu

# street SIGNALS MAX_CYCLE DISTANCE SPEED VOLUME SATURATION_FLOW
street() {
  awk -v count="$1" -v cycle="$2" -v distance="$3" -v speed="$4" -v volume="$5" -v flow="$6" 'BEGIN {
    printf "{\"name\": \"Long\", \"units\": \"metric\", \"speed\": %d,", speed
    printf "\"cycle\": {\"min\": 1, \"max\": %d}, \"signals\": [", cycle
    for (at = 0; at < count; at++) {
      printf "%s{\"name\": \"S%d\", ", at ? "," : "", at
      if (at) printf "\"distance\": %d, ", distance - at * at % 97
      printf "\"phases\": ["
      for (phase = 1; phase <= 8; phase++) {
        printf "%s{\"phase\": %d, \"volume\": %d, ", (phase > 1 ? "," : ""), phase, volume
        if (phase % 4 == 1) printf "\"order\": \"either\", "
        printf "\"saturation_flow\": %d, \"yellow\": 4, \"all_red\": 1}", flow
      }
      printf "]}"
    }
    print "]}"
  }'
}

# run_every_command TITLE tenths|whole [OPTION...]
run_every_command() {
  title=$1 rounding= start=$(date +%s)
  [ "$2" = tenths ] || rounding=--whole-seconds
  shift 2
  "$PROGRAM" "$@" plan street.json $rounding --save plan.json --svg plan.svg > planned
  [ -z "$rounding" ] || [ "$(grep -c '\.[1-9]' plan.json)" = 0 ]
  "$PROGRAM" "$@" check street.json plan.json > checked
  cmp planned checked
  "$PROGRAM" "$@" cycles street.json $rounding > cycles
  [ "$(grep -c best cycles)" = 1 ]
  "$PROGRAM" "$@" compare street.json plan.json plan.json > compared
  "$PROGRAM" "$@" delay street.json plan.json > delays
  echo "$title took $(( $(date +%s) - start )) s"
}

street 1000 240 400 50 150 1800 > street.json
run_every_command "1,000 signals and 240 cycles" tenths
run_every_command "the same, with a limit that no signal has time for" tenths --max-delay 1
run_every_command "the same, in whole seconds" whole --max-delay 60

street 20 3600 100000 1 100000 1 > street.json
run_every_command "20 overloaded signals, far apart, and 3,600 cycles" tenths
run_every_command "the same, with the highest limit" tenths --max-delay 3600
run_every_command "the same, in whole seconds" whole --max-delay 3600

# At every signal, 100,000 cars an hour get 5 s of green in the hour. Their total delay is too
# large for 64 bits.
street 1000 3600 100000 1 100000 1 > street.json
awk 'BEGIN {
  printf "{\"cycle\": 3600, \"signals\": ["
  for (at = 0; at < 1000; at++) {
    printf "%s{\"name\": \"S%d\", \"offset\": 0, \"splits\": {", at ? "," : "", at
    for (phase = 1; phase <= 8; phase++) {
      printf "%s\"%d\": %d", (phase > 1 ? "," : ""), phase, (phase % 4 == 2 ? 3570 : 10)
    }
    printf "}}"
  }
  print "]}"
}' > starved.json
"$PROGRAM" delay street.json starved.json --max-delay 3600 > delays
[ "$(grep -c '^Warning' delays)" = 6000 ]
head -1 delays | grep -q 'a car, level F$'
