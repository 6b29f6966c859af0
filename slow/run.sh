#!/bin/sh
# Runs season.stet on an optimized build. The gate leaves it out: on the development build that the
# gate's scripts get, it takes over a minute, and its timings say little.
set -e
cd "$(dirname "$0")/.."
folder=$(mktemp -d)
trap 'rm -r "$folder"' EXIT
stet build -o "$folder/server"
stet build slow/season.stet --dev -o "$folder/season"
cd "$folder"
export PORT=${PORT:-8091}
PROGRAM="$folder/server" URL="http://127.0.0.1:$PORT" ./season
