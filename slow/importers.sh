#!/bin/sh
# Adds the package to new programs, as README.md says, and proves, releases and runs each one.
#
# Whatever an importer proves of the package, it proves by stricter rules than the project's own and
# without proofs/found/, so the gate can pass while this fails. Run it after any change to the
# package's code or proofs. These keep it passing:
#
# - A function that has a `proved require` is `internal` and never `pub`, or every importer would
#   have to prove it again.
# - A spec function calls no library function that a program is likely to run too, such as
#   `F32.is_finite`, or that program can't prove the package's guards.
# - A proof step that only importers need has a comment, which stops `stet prove --prune` from
#   removing it.
#
# A report may blame a caller for a helper's claim, or say only that a call "may panic". Suspect a
# spec function, a `proved require` or an invariant that calls ordinary code, or a closure that calls
# a function with a `proved require`.
set -eu

package=$(cd "$(dirname "$0")/.." && pwd)
folder=$(mktemp -d)
trap 'rm -rf "$folder"' EXIT

# The first program has no earlier proofs to lean on.
export STET_CACHE="$folder/cache"
mkdir "$STET_CACHE"

# Takes a name and what the program should print, and reads its source from standard input.
release() {
  echo "== $1"
  stet new "$folder/$1" tool empty > /dev/null
  cd "$folder/$1"
  sed 's|^import skinning|import figures/skinning|' > src/main.stet
  stet add "$package" figures/skinning
  stet prove
  stet prove --thorough
  stet release
  out/main > printed
  echo "$2" | diff - printed
}

# Prints the README's example that has this number.
example() {
  awk -v wanted="$1" '/^```/ { inside = /stet/ && ++seen == wanted; next } inside' "$package/README.md"
}

example 1 > "$folder/example.stet"
release example "1.00 0.35 0.35" < "$folder/example.stet"

example 2 > "$folder/morphs.stet"
release morphs "0.72 0.28
0.36 0.64" < "$folder/morphs.stet"

example 3 > "$folder/between.stet"
release between "1.77 0.64" < "$folder/between.stet"

release reused_list "1.000 1.000 0.000 0.000 1.000 0.000
the pose doesn't have one transform for each bone
1.000 1.000 0.000 0.000 1.000 0.000" < "$package/slow/importers/reused_list.stet"

release heaviest_bone "0.000 -0.500 0.866
0.000 1.000 0.000" < "$package/slow/importers/heaviest_bone.stet"

# These have proofs of their own that reach `Skin`, so they prove the package's claims again.
release own_claim "2" < "$package/slow/importers/own_claim.stet"

{ echo "must not panic"; cat "$folder/example.stet"; } > "$folder/strict.stet"
release strict_example "1.00 0.35 0.35" < "$folder/strict.stet"

release every_claim "5 true" < "$package/slow/importers/every_claim.stet"

release morph_claims "1 0.25" < "$package/slow/importers/morph_claims.stet"

release between_claims "3 1" < "$package/slow/importers/between_claims.stet"
