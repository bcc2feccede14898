#!/bin/sh
# The server refuses to start on a site that's wired wrongly, and says why.
set -e
cat > site.json <<'SITE'
{"sources": [], "units": [], "racks": [],
 "cables": [{"breaker": "MAIN", "from": "GRID", "to": "BOARD", "rating": 1}]}
SITE
code=0
TOKENS=ann:0123456789abcdef timeout 20 "$PROGRAM" --listen "127.0.0.1:$PORT" --site site.json \
  2> errors || code=$?
cat errors
test "$code" = 2
grep -q 'no source or unit is named.*GRID' errors
