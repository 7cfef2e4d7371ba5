#!/bin/sh
# Runs the tests of the old Python writer and reader.
set -e
python3 -B "$(dirname "$0")/../legacy/test_household_file.py"
