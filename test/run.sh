#!/bin/sh
# Tries the built program on a real file, and with output that can't be written.
set -e

cat > basin.json <<'JSON'
{
  "junctions": [{ "name": "Ford", "inflow": 10, "minimum_flow": 4 }],
  "rights": [{ "name": "Farm", "date": "1900-01-01", "at": "Ford", "amount": 9 }]
}
JSON

"$PROGRAM" basin.json > out
grep -Eq '^Farm +1900-01-01 +Ford +9 +6 +0 +left for the minimum flow at Ford$' out

if [ -w /dev/full ]; then
  code=0
  "$PROGRAM" basin.json > /dev/full 2> err || code=$?
  test "$code" = 3
  grep -q 'output was lost' err
fi
