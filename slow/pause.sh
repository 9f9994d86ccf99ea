#!/bin/sh
# Runs $PROGRAM against a relay that pauses for 45 s inside a large message, with each kind of TLS.
set -eu

script=$(cd "$(dirname "$0")/../test" && pwd)/relay.py
folder=$(mktemp -d)
trap 'rm -r "$folder"' EXIT
cd "$folder"
PAUSE=45 "$script"
