#!/bin/sh
# Checks that reading a run is never far slower at a pause than it is before or after.
set -e
stet build bench/pauses.stet -o tmp/pauses
tmp/pauses
