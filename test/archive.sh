#!/bin/sh
# Queries a write-protected folder on a real disk with $PROGRAM. It runs in an empty folder.
set -eu

# Permissions only bind root once it has given up its right to ignore them.
bound=
if [ "$(id -u)" = 0 ]; then
  bound='setpriv --bounding-set=-dac_override --inh-caps=-dac_override'
  $bound true || { echo "root can't be held to permissions here" > "$SKIP_FILE"; exit 0; }
fi

printf 'ingredient egg 1 2 3 4\nrecipe mix 1 egg=1\ncompute 1\n' | "$PROGRAM" d > out
cp d/log before
inode=$(ls -i d/log)
trap 'chmod -R u+w d' EXIT

for protected in 'd d/log' d d/log; do
  chmod -R u+w d
  chmod a-w $protected
  code=0
  printf 'label mix\nremove egg\ncompute 0\n' | $bound "$PROGRAM" d > out 2> err || code=$?
  test "$code" = 3
  test "$(cat out)" = 'current mix 1 2 3 4
error used'
  grep -q '^storage: .*checkpoint must succeed first.*denied' err
  test "$(ls -i d/log)" = "$inode"
  cmp d/log before
done
