#!/bin/sh
# The largest field with the most reads, on the longest course, and with the largest page of results.
# It takes a few minutes. Set PROGRAM to the built server's full path, and PORT to a free port.
set -e
script="$(cd "$(dirname "$0")/.." && pwd)/test/full_field.py"
folder="$(mktemp -d)"
trap 'rm -r "$folder"' EXIT
DATA="$folder/most-reads" "$script" 50 50
DATA="$folder/longest-course" "$script" 102 2
DATA="$folder/largest-page" "$script" 102 102 backwards
