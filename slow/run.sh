#!/bin/sh
# Runs the scripts in this folder, or those that are named, against a new build of the server.
set -eu
cd "$(dirname "$0")/.."
work=$(mktemp -d)
trap 'rm -rf "$work"' EXIT
export PROGRAM="$work/server" PORT="${PORT:-8091}"
export URL="http://127.0.0.1:$PORT"
stet build -o "$PROGRAM"
[ $# -gt 0 ] || set -- slow/*.stet
for script in "$@"; do
  stet build "$script" -o "$work/script"
  (cd "$(mktemp -d "$work/XXXXXX")" && "$work/script")
  echo "$script passed"
done
