#!/bin/sh
# Measures README.md's figures for memory, in about twenty minutes. Run `stet build` first.
set -e
cd "$(dirname "$0")/.."
export PROGRAM="${PROGRAM:-tmp/main}" PORT="${PORT:-8090}"

echo "Three minutes, with the default settings:"
PACE=1 RUN_FOR=180 test/memory.mjs

echo "All that a first hour allows, which ten times the pace reaches in 225 seconds:"
PACE=10 RUN_FOR=225 test/memory.mjs
