#!/bin/sh
# Tries the inspector's rules on every routine. That needs an optimized build, which tests don't get.
set -e
folder=$(mktemp -d)
trap 'rm -r "$folder"' EXIT
stet build tools/inspector/main.stet -o "$folder/inspector"
"$folder/inspector"
