#!/bin/sh
# Checks the memory that large surveys take. Each step is a process, so that it has its own peak.
set -e

folder=$(mktemp -d)
trap 'rm -rf "$folder"' EXIT
stet build test/large/survey.stet -o "$folder/survey"
cd "$folder"

for survey in pairs singles; do
  for step in save open; do
    echo "$step $survey"
    ./survey "$step" "$survey"
  done
done
