#!/bin/sh
# The gate has time for only some of the faults in the test that each day passes once. This gives
# that test three minutes, and fails if it tried a smaller share of them than 116 in 189. Run it from
# the project's top. On a slow machine, allow more time, as in SEARCH_TIME=10m.
set -e
title="whatever fails, each day passes once for every hive"
report=$(mktemp)
trap 'rm "$report"' EXIT

stet test src/scenes/days.tests --thorough --for "${SEARCH_TIME:-3m}" --only "$title" --json > "$report"
python3 - "$report" <<'END'
import json, sys

counts = json.load(open(sys.argv[1]))["counts"]
tried, faults = counts["faults_tried"], counts["faults"]
print(f"It tried {tried} of {faults} faults.")
if faults == 0 or tried * 189 < faults * 116:
    sys.exit("That's too few.")
END
