#!/bin/sh
# Times built programs on a large library: slow/time.sh FOLDER PROGRAM...
# It writes the library to FOLDER if that's missing, which takes about a minute. For each command it
# prints the best of five runs, with the output thrown away, and a checksum of the output.
set -eu

group=$1
shift
[ -d "$group" ] || python3 "$(dirname "$0")/library.py" "$group"

for command in order glossary; do
  for program in "$@"; do
    sum=$("$program" $command "$group" ann | cksum)
    best=$(for _ in 1 2 3 4 5; do
      start=$(date +%s%N)
      kilobytes=$(/usr/bin/time -f %M "$program" $command "$group" ann 2>&1 > /dev/null)
      echo "$(( ($(date +%s%N) - start) / 1000000 )) ms, $((kilobytes / 1024)) MB"
    done | sort -n | head -1)
    echo "$command, $program: $best, checksum $sum"
  done
done
