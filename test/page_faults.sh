#!/bin/sh
# Checks that the system doesn't have to find memory for a built program during a transfer.
set -e
if [ ! -r /proc/self/stat ]; then
  echo "counting page faults needs Linux" > "$SKIP_FILE"
  exit 0
fi

mkdir -p tmp
stet build bench/page_faults.stet -o tmp/page_faults

# Between them, these make each of the lists that a transfer uses large. Each has a process of its
# own, since memory that's been used before has no faults.
status=0
for modules in 1 32 1024 4096 32768; do
  tmp/page_faults $modules 16 1 || status=1
  tmp/page_faults $modules 16 16 || status=1
  tmp/page_faults $modules 1024 128 || status=1
done
for bits in 65536 1048576 134217728; do
  tmp/page_faults 1 $bits $bits || status=1
done
exit $status
