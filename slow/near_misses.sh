#!/bin/sh
# Runs test/limits.py with near misses all through its largest file, which can take minutes.
set -e
cd "$(dirname "$0")/.."
stet build
project=$PWD
scratch=$(mktemp -d)
trap 'rm -rf "$scratch"' EXIT
cd "$scratch"
NEAR_MISS_MIB=256 PROGRAM="$project/tmp/main" PORT="${PORT:-8091}" python3 "$project/test/limits.py"
