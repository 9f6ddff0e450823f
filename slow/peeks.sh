#!/bin/sh
# Adds each export in peeks/ to a copy of the project. Either one would tell a rider about a horse
# that's waiting at a post, so the tests have to fail there, and say which export is at fault.
cd "$(dirname "$0")/.." || exit
work=$(mktemp -d) || exit
trap 'rm -rf "$work"' EXIT

status=0
for file in watching riding; do
  mkdir "$work/$file"
  cp -R package.stet saved share site src "$work/$file"
  cat "slow/peeks/$file.txt" >> "$work/$file/src/$file.stet"
  log="$work/$file.log"
  if (cd "$work/$file" && stet test > "$log" 2>&1) ||
    ! grep -q "could show a horse's strength" "$log" || ! grep -q "name = \"$file/peek\"" "$log"; then
    echo "the peek in src/$file.stet wasn't caught:"
    tail -n 20 "$log"
    status=1
  else
    echo "the peek in src/$file.stet was caught"
  fi
done

exit $status
