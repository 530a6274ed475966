#!/bin/sh
# Runs test/archives.py with its slowest archives at their full size, which takes many minutes.
set -e
cd "$(dirname "$0")/.."
stet build
project=$PWD
scratch=$(mktemp -d)
trap 'rm -rf "$scratch"' EXIT
cd "$scratch"
FULL_SIZE=1 PROGRAM="$project/tmp/main" PORT="${PORT:-8092}" python3 "$project/test/archives.py"
