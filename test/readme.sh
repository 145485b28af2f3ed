#!/bin/bash
set -e
# Runs README.md's example against the built server, and compares all that it prints with what
# README.md shows.
readme=$(dirname "$0")/../README.md
block() { sed -n "/^\`\`\`$1\$/,/^\`\`\`\$/p" "$readme" | grep -v '^```'; }

if ! command -v curl >/dev/null || ! command -v jq >/dev/null; then
  echo "curl and jq are needed" >"$SKIP_FILE"
  exit 0
fi

ADMIN_TOKEN=$(sed -n 's/^ *ADMIN_TOKEN=\(.*\) stet run$/\1/p' "$readme") "$PROGRAM" &
server=$!
trap 'kill $server; wait $server || true' EXIT
curl -fs --retry 60 --retry-delay 1 --retry-all-errors "$URL/healthz" >/dev/null

block sh >example.sh
bash -e -o pipefail example.sh >printed.txt
diff <(block text) printed.txt
