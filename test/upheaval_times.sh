#!/bin/sh
# A script that's written in Stet isn't optimized, and its times would say little.
set -e
stet build speed_tests/upheaval_times.stet -o tmp/upheaval_times
tmp/upheaval_times
