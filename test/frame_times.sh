#!/bin/sh
# A script that's written in Stet isn't optimized, and its times would say little.
set -e
stet build bench/frame_times.stet -o tmp/frame_times
tmp/frame_times
