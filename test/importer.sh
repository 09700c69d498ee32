#!/bin/sh
# A program that only calls the package must have none of the package's claims to prove, so that its
# release can't hang on a search. This adds the package to a new program that makes every call.
set -eu

package=$PWD
folder=$(mktemp -d)
trap 'rm -rf "$folder"' EXIT

# `stet add` takes over a minute to prove the `must` line, so this copy leaves it out, and
# slow/importers.sh tries the package as it is.
mkdir "$folder/package"
cp -r ./*.stet proofs "$folder/package"
grep -v '^must not panic$' skinning.stet > "$folder/package/skinning.stet"

stet new "$folder/program" tool empty > /dev/null
cd "$folder/program"
sed 's|^import skinning|import figures/skinning|' "$package/tests/every_call/main.stet" > src/main.stet
stet add ../package figures/skinning

stet prove -v --time-limit 60 > report 2>&1 || { cat report; exit 1; }
if grep '^deps/' report; then exit 1; fi

stet release
test "$(out/main)" = "nothing moved
morphed to 5 and 3
a quarter of the way is 2
vertex 0 is weighted to a bone that isn't in the skeleton"
