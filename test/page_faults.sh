#!/bin/sh
# Checks that the system doesn't have to find memory for a built program during a transfer.
set -e
if [ ! -r /proc/self/stat ]; then
  echo "counting page faults needs Linux" > "$SKIP_FILE"
  exit 0
fi

mkdir -p tmp
stet build test/page_faults/main.stet -o tmp/page_faults
tmp/page_faults
