#!/bin/sh
# Checks the memory that large surveys take. Each step is a process, so that it has its own peak.
set -e

folder=$(mktemp -d)
trap 'rm -rf "$folder"' EXIT
stet build bench/large.stet -o "$folder/large"
cd "$folder"

for survey in pairs singles; do
  for step in save open; do
    echo "$step $survey"
    ./large "$step" "$survey"
  done
done
