#!/bin/sh
# Times dense tapes in the build that a user would make. A .stet script runs two or three times
# slower, and a limit that allowed for that would also let a slow collector pass.
#
# It can take over a minute, so the gate leaves it out. Run it from the top of the project.
set -e
mkdir -p tmp
stet build slow/dense-tapes.stet -o tmp/dense-tapes
tmp/dense-tapes
