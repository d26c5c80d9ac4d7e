#!/bin/sh
# At full size, the choices and scores have to be those that the first version of the search gave.
set -e
stet build bench/series/main.stet -o tmp/series
tmp/series 2>/dev/null | diff bench/series/expected.txt -
