#!/bin/sh
# Runs the largest undo that the limits allow. Run it from the project's top, after `stet build`.
set -eu
project=$PWD
folder=$(mktemp -d)
trap 'rm -rf "$folder"' EXIT
cd "$folder"
export PORT="${PORT:-8091}"
PROGRAM="$project/tmp/main" URL="http://127.0.0.1:$PORT" "$project/test/largest_undo.py" --every-limit
