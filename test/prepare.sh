#!/bin/sh
# Wherever the built program, $PROGRAM, is told to save landmarks, it either saves ones that a later
# run accepts, or says that it couldn't. The region is large enough for an atlas, and the town isn't.
set -eu
cp "$(dirname "$0")/../examples/town.roads" town
awk -v side=40 -f "$(dirname "$0")/region.awk" > region
ln -s marks link

# Notes its exit code in a file, since a pipeline would lose it.
prepare() {
  code=0
  "$PROGRAM" prepare "$roads" --out "$1" || code=$?
  echo "$code" > code
}

# Runs a command line that should leave landmarks in `marks`. Using them prints just $2.
expect_landmarks() {
  rm -f marks
  eval "$1" > printed
  "$PROGRAM" batch "$roads" /dev/null --landmarks marks > out 2> err
  if [ "$(cat code)" != 0 ] || ! printf "${2-}" | cmp -s - err; then
    echo "$roads: $1: exit code $(cat code), and then: $(cat err)"
    exit 1
  fi
}

for roads in town region; do
  expect_landmarks 'prepare marks'
  grep -q '^Landmark junctions: ' printed
  expect_landmarks 'prepare link'

  # A pipe gets plain landmarks, which are slow for the region.
  warning=
  if [ "$roads" = region ]; then warning='directions: searching slowly until prepare is run again\n'; fi
  expect_landmarks 'prepare /dev/stderr 2>&1 > /dev/null | cat > marks' "$warning"
  expect_landmarks 'prepare /dev/stdout | cat > marks' "$warning"
  expect_landmarks 'prepare /dev/fd/1 | cat > marks' "$warning"
  expect_landmarks 'prepare /dev/stderr 2>&1 | cat > marks' "$warning"
done

roads=town
expect_landmarks 'prepare /dev/stdout > marks'

# An atlas can only be saved by replacing a file.
roads=region
prepare /dev/stdout > marks 2> err
test "$(cat code)" = 3
grep -q "the landmarks weren't saved" err
