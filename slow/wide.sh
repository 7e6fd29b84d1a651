#!/bin/sh
# Runs test/wide.py with 20,000 rows, which takes about 15 minutes. Run `stet build` first.
set -eu

project=$(cd "$(dirname "$0")/.." && pwd)
folder=$(mktemp -d)
trap 'rm -rf "$folder"' EXIT
cd "$folder"
PROGRAM="${PROGRAM:-$project/tmp/main}" "$project/test/wide.py" 20000
