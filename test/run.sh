#!/bin/sh
# Tests the output and exit codes of the built program, $PROGRAM. It runs in an empty folder.
set -eu

cp "$(dirname "$0")"/../example/* .
inputs="--cameras cameras.csv --days days.csv --habitat habitat.asc --sightings sightings.csv"

# Runs a command, saves what it prints in the files out and err, and checks its exit code.
expect_exit() {
  expected_code=$1
  shift
  code=0
  "$@" > out 2> err || code=$?
  if [ "$code" != "$expected_code" ]; then
    echo "$*: expected exit code $expected_code, but got $code: $(cat err)"
    exit 1
  fi
}

expect_text() {
  grep -qF -- "$2" "$1" || { echo "expected '$2' in $1, but got: $(cat "$1")"; exit 1; }
}

# The example was made up with 40 animals, at 1.2 per 100 km², a rate of 0.025 and a range of 4.5 km.
expect_exit 0 "$PROGRAM" $inputs --map homes.asc
expect_text out 'Sightings                    211'
expect_text out 'Density, per 100 km²         1.17  0.806 to 1.69'
expect_text out 'Animals in the habitat       37.7  32.0 to 47.7'
expect_text homes.asc 'ncols 78'
if grep Caution out; then exit 1; fi

expect_exit 0 "$PROGRAM" $inputs --from 2026-02-01 --to 2026-03-31
expect_text out 'Out-of-season sightings      111'
expect_text out 'Density, per 100 km²         1.23  0.841 to 1.80'

if [ -e /dev/full ]; then
  expect_exit 3 sh -c '"$0" "$@" > /dev/full' "$PROGRAM" $inputs
  expect_text err 'the report is incomplete'
fi

# A grid can come from a pipe, and a map can go through a link.
ln -s linked.asc link.asc
cat habitat.asc | "$PROGRAM" --cameras cameras.csv --days days.csv --habitat /dev/stdin \
  --sightings sightings.csv --map link.asc > piped
"$PROGRAM" $inputs | cmp - piped
cmp linked.asc homes.asc

# The totals fit in one block, but the caution with this name doesn't. It still exits with 4.
name=$(printf '%02000d' 0)
{ cat cameras.csv; sed -n "2s/^[^,]*/$name/p" cameras.csv; } > more_cameras.csv
{ cat days.csv; echo "$name,2062-01-01,2062-01-01"; } > more_days.csv
head -n 2 sightings.csv > one.csv
expect_exit 4 sh -c 'trap "" XFSZ; ulimit -f 1; exec "$0" "$@"' "$PROGRAM" \
  --cameras more_cameras.csv --days more_days.csv --habitat habitat.asc --sightings one.csv
expect_text err 'the report is incomplete'
expect_text err 'no estimate of density'

# Thinned sightings can go to a pipe. A link doesn't hide a clash, even before its file is made.
sed '1s/date/time/; 2,$s/$/ 12:00/' sightings.csv > photos.csv
from_photos="--cameras cameras.csv --days days.csv --habitat habitat.asc --photos photos.csv"
"$PROGRAM" $from_photos --save-sightings /dev/stdout --map homes.asc | cat > piped
expect_text piped 'animal,station,first,last,photos'
ln -s thinned.csv ahead.csv
expect_exit 2 "$PROGRAM" $from_photos --save-sightings thinned.csv --map ahead.csv
expect_text err 'would overwrite each other'
ln -s loop.csv loop.csv
for path in loop.csv days.csv/thinned.csv; do
  expect_exit 3 "$PROGRAM" $from_photos --save-sightings $path --map new.asc
  expect_text err "the sightings weren't saved"
done

echo 'SL01,C3,2026-02-20' >> sightings.csv
expect_exit 1 "$PROGRAM" $inputs
expect_text err 'sightings.csv:213: SL01 was sighted on 2026-02-20, when camera C3 was off'

expect_exit 2 "$PROGRAM" --cameras c --days d --habitat missing --sightings s
expect_text err 'missing: no such file or folder'

expect_exit 0 "$PROGRAM" --help
expect_text out usage
