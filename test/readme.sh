#!/bin/sh
# Follows README.md from an empty folder: runs each block of commands, with the last example as
# src/main.stet, and checks that every line which the examples' comments promise is printed.
set -e

package=$(pwd)
export package
folder=$(mktemp -d)
trap 'rm -rf "$folder"' EXIT

awk '
  /^```sh$/ { block = "sh"; next }
  /^```stet$/ { block = "stet"; print "cat > src/main.stet <<\"END\""; next }
  /^```$/ { if (block == "stet") print "END"; block = ""; next }
  block != "" { sub("PATH/TO/TRAPBITS", "\"$package\""); print }
' README.md > "$folder/steps.sh"
sed -n 's|.*Console.print(.*)  // ||p' README.md > "$folder/expected"
[ -s "$folder/expected" ]

mkdir "$folder/survey"
cd "$folder/survey"
sh -e ../steps.sh > ../printed

# The commands print other lines too.
grep -Fx -f ../expected ../printed | diff ../expected -
