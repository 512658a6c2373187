#!/bin/sh
# Plays the built program, $PROGRAM. It runs in an empty folder.
set -eu

# Following the hints wins every level.
for level in 1 2 3 4 5 6; do
  for _ in $(seq 40); do printf 'hint\nfollow\n'; done > in
  echo quit >> in
  "$PROGRAM" --level "$level" --seed 1 < in > out
  grep -qF 'YOU WIN' out || { echo "level $level wasn't won"; exit 1; }
done

# So it does with all nine lids taped down in a peace that doesn't win.
{ echo 'propose lids'; printf 'tape %s\n' a b c d e f g h i; cat in; } |
  "$PROGRAM" --level 6 --seed 1 > out
grep -qxF 'TAPED DOWN: amber, bamboo, cork, dented, elastic, foil, glass, hinged, iron' out
grep -qF 'YOU WIN' out || { echo "tape stopped the hints"; exit 1; }

# In a cupboard with 75 peaces, they never ask to peel a lid that's taped where a win has it.
"$PROGRAM" --level 6 --seed 1912 < in | grep -A9 '^LIDS' | tail -n 9 |
  sed 's/^  \(.\).*\[\(.\).*/\1 \2/' > win
[ "$(grep -cx '. .' win)" = 9 ]
while read -r lid container; do
  { echo 'propose containers'; echo "$lid $container"; echo "tape $lid"; cat in; } |
    "$PROGRAM" --level 6 --seed 1912 > out
  grep -qF 'TAPED DOWN' out
  grep -qF 'YOU WIN' out
  if grep -qF 'peel its tape' out; then echo "a hint doubted the tape on $lid"; exit 1; fi
done < win

# In that cupboard, 2,000 circles are each one move, and each keeps the peace.
{ echo 'propose lids'; yes 'circle 1' | head -n 2000; } | "$PROGRAM" --level 6 --seed 1912 > out
grep -qF 'moves 2001, par 4' out
[ "$(grep -c ELOPING out)" = 1 ] || { echo "a circle broke the peace"; exit 1; }

# Bytes that aren't text are only a mistake, and a huge line is only a move.
{ printf '\377\376\n'; yes 'b s' | head -n 200000 | tr '\n' ','; echo; } | "$PROGRAM" --seed 1 > out
grep -qF 'Name a lid and a container' out
grep -qF '[soup]' out

# Input that can't be read, such as a folder, exits with 2.
code=0
"$PROGRAM" --seed 1 < . > out 2> err || code=$?
[ "$code" = 2 ] || { echo "unreadable input exited with $code"; exit 1; }

# Output that can't be written exits with 101.
code=0
"$PROGRAM" --seed 1 < /dev/null >&- 2> err || code=$?
[ "$code" = 101 ] || { echo "lost output exited with $code"; exit 1; }

# Without a seed the games differ, and the seed in a heading deals its game again.
for game in 1 2 3; do
  "$PROGRAM" < /dev/null > "game$game"
  seed=$(sed -n 's/.*(seed \([0-9]*\)).*/\1/p' "game$game")
  "$PROGRAM" --seed "$seed" < /dev/null | cmp - "game$game"
done
if cmp -s game1 game2 && cmp -s game2 game3; then echo "three games had one seed"; exit 1; fi

# Each answer arrives while the input is still open, even through a pipe.
mkfifo typed shown
timeout 60 "$PROGRAM" --seed 1 < typed > shown &
exec 3> typed 4< shown
echo undo >&3
grep -qF 'nothing to undo' <&4
echo quit >&3
wait $!
