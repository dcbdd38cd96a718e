#!/bin/sh
# Fills every quota, which takes a quarter of an hour. Run it with the built server's whole path in
# PROGRAM, and a free port in PORT.
set -e
script=$(cd "$(dirname "$0")/../test" && pwd)/largest.py
folder=$(mktemp -d)
trap 'rm -r "$folder"' EXIT
cd "$folder"
ENTRIES=1996000 MOVEMENTS=20000 HOLDS=10000 DIRECT_FAMILIES=61 "$script"
