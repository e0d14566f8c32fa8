#!/bin/sh
# Checks the memory that large surveys take. Each step is a process, so that it has its own peak.
set -e

folder=$(mktemp -d)
trap 'rm -rf "$folder"' EXIT
stet build test_support/large_survey.stet -o "$folder/large_survey"
cd "$folder"

save_and_open() {
  for step in save open; do
    echo "$step $1 $2"
    ./large_survey "$step" "$1" "$2"
  done
}

for survey in pairs singles spreading; do save_and_open "$survey" ascending; done
for order in ascending descending shuffled; do save_and_open near_edges "$order"; done
save_and_open far_edge descending
