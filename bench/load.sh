#!/bin/sh
# Runs the load that README.md describes with $PROGRAM, and prints each run's time and peak memory.
# The first run writes the elections into the folder that's given, which takes 4.7 GB.
set -eu

folder=$1
if [ ! -e "$folder/sheet.txt" ]; then
  stet build "$(dirname "$0")/make_load.stet" -o "$folder/make_load"
  "$folder/make_load" > "$folder/compact.txt"
  "$folder/make_load" --spreadsheet > "$folder/sheet.txt"
fi

if [ ! -e "$folder/board.txt" ]; then
  { echo "seats: 5"; cat "$folder/compact.txt"; } > "$folder/board.txt"
fi

for file in compact.txt sheet.txt board.txt; do
  for options in "--json" "--json --withdraw A"; do
    /usr/bin/time -f "%e s %M KB  $options $file" "$PROGRAM" $options "$folder/$file"
  done
done
