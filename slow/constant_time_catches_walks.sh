#!/bin/sh
# test/constant_time.sh catches a walk over a range's blocks, which changes no answer and adds no
# comparison, and it names the calls that were slowed. Each walk goes into a copy of the package.
set -e
package=$PWD
folder=$(mktemp -d)
trap 'rm -rf "$folder"' EXIT

# Goes to a fresh copy of the package.
start() {
  cd "$(mktemp -d "$folder/XXXXXX")"
  cp -R "$package"/* .
}

# Applies a sed SCRIPT to a FILE, which has to change.
edit() {
  sed -i "$2" "$1"
  if cmp -s "$1" "$package/$1"; then
    echo "this edit no longer fits $1: $2"
    exit 1
  fi
}

# The check has to fail, with a slow line that matches PATTERN and none that doesn't.
is_caught() {
  status=0
  test/constant_time.sh > "$folder/report" 2>&1 || status=$?
  cat "$folder/report"
  test "$status" = 1
  grep -q "^SLOW: $1" "$folder/report"
  if grep '^SLOW: ' "$folder/report" | grep -qv "^SLOW: $1"; then exit 1; fi
}

walk='  var found = first\n  while @lasts[found] < last { found += 1 }\n  found'

# In Leaders.best.
start
edit index/leaders.stet "/^  found = @best_of_groups(/,/@best_of_parts(first, last) }$/c\\$walk"
is_caught '.*m.._position '

# In Leaders.best_of_parts alone.
start
edit index/leaders.stet "/^  (head, tail) = (first /,/^  better(@lasts, scan(/c\\$walk"
is_caught '.*m.._position '

# Where a CONDITION holds, a query first walks past the blocks that can't win.
walk_if() {
  start
  cat >> index/leaders.stet <<'END'

pub fn Leaders.walk(self, first: Size, last: Size) -> Size {
  var found = first
  while @lasts[found] < last { found += 1 }
  found
}
END
  cat >> index/winners.stet <<'END'

pub fn Winners.walk(self, extreme: Extreme, first: Size, last: Size) -> Size {
  (head, tail) = (first / block_size, last / block_size)
  if head == tail { return first }
  max(first, @leaders[Int(extreme)].walk(head, tail - 1) * block_size)
}
END
  walked="if $1 { @winners.walk(extreme, slots.start, slots.end - 1) } else { slots.start }"
  edit core.stet "/^  (first, last) = /s/slots.start/$walked/"
}

walk_if 'location is :anywhere and extreme is :min'
is_caught '.*min_position of '

walk_if 'location is :anywhere and extreme is :max'
is_caught '.*max_position of '

walk_if 'location is :anywhere and @ranking.ties is :leftmost'
is_caught '.* ties to the leftmost: '

walk_if 'location is :anywhere and @ranking.ties is :rightmost'
is_caught '.* ties to the rightmost: '

walk_if 'location is :at_edge'
is_caught 'wrapped_m.._position round the end '
