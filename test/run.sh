#!/bin/sh
# Tries the built program, $PROGRAM, without any provider.
set -eu

cat > move.json <<'END'
{"journey": "biscuit", "currency": "EUR", "earliest": "2027-04-01", "latest": "2027-04-30",
 "events": [{"name": "jab", "booked_on": "2027-04-01"},
            {"name": "flight", "provider": "https://air.example"}],
 "gaps": [{"from": "jab", "to": "flight", "min_days": 21}]}
END

"$PROGRAM" check move.json > out
grep -qx '  flight  2027-04-22 to 2027-04-30' out

"$PROGRAM" --help > out
grep -q usage out
