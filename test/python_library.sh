#!/bin/sh
# Adds the package to a new library that passes on its refusals, releases that for Python, and calls
# it from a script.
set -eu

folder=$(mktemp -d)
trap 'rm -rf "$folder"' EXIT

# As in test/importer.sh, this copy leaves out the `must` line, which is slow to add.
mkdir "$folder/package"
cp -r ./*.stet proofs "$folder/package"
grep -v '^must not panic$' skinning.stet > "$folder/package/skinning.stet"

cd "$folder"
stet new poser package empty > /dev/null
cd poser
stet add ../package figures/skinning

cat > poser.stet <<'STET'
import figures/skinning { Bone, Problem, Skeleton, Skin, Transform, WeightedVertex }

export fn pose_size(parent: Int) -> Int fails Problem {
  rest = Transform.identity()
  Skeleton([Bone { parent: none, rest }, Bone { parent, rest }]).rest_pose().size
}

// A script gets a skeleton or a skin as a handle.
pub type Figure { skeleton: Skeleton, skin: Skin }

export fn Figure.new(take bones: List<Bone>, vertices: [WeightedVertex]) -> Figure fails Problem {
  skeleton = Skeleton(bones)
  Figure { skeleton, skin: Skin(skeleton, vertices) }
}
STET

# Every public type has to cross over too, apart from the two that have private fields.
for name in $(sed -nE 's/^pub (type|data) ([A-Za-z]+) .*/\2/p' ../package/skinning.stet); do
  case $name in Skeleton | Skin) continue ;; esac
  count=$((${count:-0} + 1))
  printf '\nexport fn pass_%s(take value: skinning.%s) -> skinning.%s { value }\n' \
    "$count" "$name" "$name" >> poser.stet
done

stet check --lib python,rust,go
stet release --lib python -o dist/python
python3 -m zipfile -e dist/python/*.whl ../installed
cd ../installed

python3 - <<'PYTHON'
from stet_poser import Problem, pose_size

def outcome(parent):
    try:
        return pose_size(parent)
    except Problem as problem:
        return problem, str(problem)

assert outcome(0) == 2
assert outcome(1) == (Problem.no_root(1), "bone 1 is on a loop of parents, so it's its own ancestor")
assert outcome(2) == (Problem.unknown_parent(1), "bone 1's parent isn't in the skeleton")
PYTHON
