#!/bin/sh
# Runs the benchmark's long sessions of edits. Several fill the default memory again and again with
# what they leave behind, and every run has to finish all the same.
set -e
stet build bench/edits.stet -o tmp/edits
test "$(tmp/edits)" = "long_loop 5100550500
small_line 1000002
large_line 11000
many_users 100021
many_lines 0
shared_hole 100"
