#!/bin/sh
# Measures README.md's figures for memory, in about twenty minutes. Run `stet build` first.
set -e
cd "$(dirname "$0")/.."
export PROGRAM="${PROGRAM:-tmp/main}" PORT="${PORT:-8090}" RUN_FOR=180

echo "Three minutes, with the default settings:"
PACE=1 test/memory.mjs

echo "As much as an hour allows, with twenty first bursts:"
PACE=20 test/memory.mjs
