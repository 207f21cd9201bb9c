#!/bin/sh
# A script that's written in Stet isn't optimized, and its times would say little.
set -e
stet build speed_tests/survey_times.stet -o tmp/survey_times
tmp/survey_times
