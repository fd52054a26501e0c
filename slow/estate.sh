#!/bin/sh
# Runs test/estate.py with 2,000 blocks, which can take over a minute. Run `stet build` first.
set -e
top=$(cd "$(dirname "$0")/.." && pwd)
folder=$(mktemp -d)
trap 'rm -rf "$folder"' EXIT
cd "$folder"
METERS=20 PROGRAM="$top/tmp/main" PORT="${PORT:-18080}" "$top/test/estate.py"
