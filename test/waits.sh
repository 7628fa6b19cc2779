#!/bin/sh
# Checks that comparing the longest texts and showing a screenful take seconds at most.
set -e
stet build bench/waits.stet -o tmp/waits
test "$(tmp/waits)" = "growing_texts 0
beside_comparisons 9227465
screenful 4500001500000 + ?0, 0 + ?1 + ?1 + ?1 + …, 100"
