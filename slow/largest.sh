#!/bin/sh
# Runs $PROGRAM, an optimized build, on 500,000 legs and a million consignments.
set -eu

script=$(cd "$(dirname "$0")/../test" && pwd)/large.py
folder=$(mktemp -d)
trap 'rm -r "$folder"' EXIT
cd "$folder"
SCALE=50 "$script"
