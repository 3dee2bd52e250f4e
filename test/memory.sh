#!/bin/sh
# Runs bench/memory.stet as an optimized build, since a development build's records are larger.
set -eu

if [ ! -r /proc/self/status ]; then
  echo "this system has no /proc/self/status" > "$SKIP_FILE"
  exit 0
fi

folder=$(mktemp -d)
trap 'rm -rf "$folder"' EXIT
stet build bench/memory.stet -o "$folder/memory"
"$folder/memory"
