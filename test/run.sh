#!/bin/sh
# Checks the built program's command line. It runs in an empty folder.
set -eu

"$PROGRAM" --help | grep -q -- '--worker NAME'
