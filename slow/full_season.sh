#!/bin/sh
# Plays test/full_meadow.stet through the longest season, of 1,000 days, each of which has to pass in
# under a second. It takes a few minutes. Run it from the project's top.
set -e
folder=$(mktemp -d)
trap 'rm -r "$folder"' EXIT

stet build
stet build test/full_meadow.stet -o "$folder/full_meadow"
export PROGRAM="$PWD/tmp/main" PORT="${PORT:-8099}" LAST_DAY=1000
cd "$folder"
URL="http://127.0.0.1:$PORT" ./full_meadow
echo "The full season passed."
