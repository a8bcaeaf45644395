#!/bin/sh
# Runs the built program, $PROGRAM, on real files. It starts in an empty folder.
set -e

mkdir store
cp "$(dirname "$0")/../example/schema.json" store/
"$PROGRAM" store check | grep -qx 'descent.kp = 0.8  # default'
