#!/bin/sh
# Runs the scripts that take too long for the gate, each on an empty development database.
set -eu
cd "$(dirname "$0")/.."
stet build
scratch=$(mktemp -d)
trap 'rm -rf "$scratch"' EXIT
unset DATABASE_URL
export PROGRAM="$PWD/tmp/main" PORT="${PORT:-8180}" PYTHONPATH="$PWD/test"
for script in slow/*.py; do
  DATA="$scratch/$(basename "$script" .py)" kit/bin/with-database python3 "$script"
  echo "$script passed"
done
