#!/bin/sh
# Runs the benchmark's sessions at their full size. The checksum is of all that the editor showed
# with the first, plain machine, which made a cell for every visit.
set -e
stet build bench/sessions.stet -o tmp/sessions
test "$(tmp/sessions print | cksum)" = "2521065768 70595424"
