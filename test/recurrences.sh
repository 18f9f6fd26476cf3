#!/bin/sh
# The time limits are for the build that a user would make. A .stet script isn't optimized.
set -e
mkdir -p tmp
stet build test/optimized/recurrences.stet -o tmp/recurrences
tmp/recurrences
