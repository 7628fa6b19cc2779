#!/bin/sh
# Checks the short forms of the benchmark's sums, which nearly fill the default memory.
set -e
stet build bench/sums.stet -o tmp/sums
test "$(tmp/sums)" = "counting 5000050000 + ?0
long_count 4500001500000 + ?0
many_blanks 2000001000000 + ?9 + ?9 + ?9 + …
doubled_zero 0 + ?0 + ?0 + ?0 + …
doubled_one … + ?0 + ?0 + ?0 + …
long_total … + ?0 + ?0 + ?0 + …"
