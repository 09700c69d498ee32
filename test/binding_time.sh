#!/bin/sh
# Times binding two meshes whose vertices' long lists of bones differ in different places, and fails
# if the first takes over three times as long as the second.
set -e

folder=$(mktemp -d)
trap 'rm -r "$folder"' EXIT

stet build tests/binding_time/main.stet -o "$folder/binding_time"
"$folder/binding_time"
