#!/bin/sh
# Numbered tiles take only a few times as long to reduce as tiles in pairs.
set -eu

folder=$(mktemp -d)
trap 'rm -rf "$folder"' EXIT
stet build bench/tiles.stet -o "$folder/tiles"
"$folder/tiles"
