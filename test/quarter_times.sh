#!/bin/sh
# A script that's written in Stet isn't optimized, and its times would say little.
set -e
stet build speed_tests/quarter_times.stet -o tmp/quarter_times
tmp/quarter_times
