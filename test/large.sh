#!/bin/sh
# Gives the built program a very long worksheet, and one whose numbers grow without end.
set -eu

# Steps a compass around a circle 3,000 times, which ends where it began.
{
  echo 'given O = (0, 0)
given P0 = (1, 0)
circle c center O through P0
circle c0 center P0 through O
point P1 where c0 meets c, upper'
  for n in $(seq 1 2999); do
    echo "circle c$n center P$n through O
point P$((n + 1)) where c$n meets c, not P$((n - 1))"
  done
  echo 'claim P3000 = P0'
} > long
"$PROGRAM" long > out
grep -qF 'P3000 = (1, 0), exactly the same point as P0' out
"$PROGRAM" --places 0 long > out
grep -qF 'P2998 = (-1, -1), exactly the same point as P4' out

# Each round mirrors K in the line from O to the last point, which doubles an angle. That needs no
# root, but the digits double too, so the checker has to give up.
{
  echo 'given O = (0, 0)
given K = (5, 0)
given P0 = (3, 4)
circle c center O through K'
  for n in $(seq 0 59); do
    echo "circle c$n center P$n through K
point P$((n + 1)) where c$n meets c, not K"
  done
  echo 'claim P60 = K'
} > growing
code=0
"$PROGRAM" growing > out || code=$?
test "$code" = 3
grep -q '^UNDECIDED: line [0-9]* needs more arithmetic' out
code=0
"$PROGRAM" --places 12 growing > rounded || code=$?
test "$code" = 3
test "$(tail -n 1 rounded)" = "$(tail -n 1 out)"

# A problem with 500 figures, and a method with a free radius, which makes 2,500 tries.
{
  printf 'given A = (0, 0)\ngiven B = (1, 7)'
  for n in $(seq 2 500); do printf ' or (%s, 7)' "$n"; done
  printf '\nline AB\nclaim M is the midpoint of AB\n'
} > problem
echo 'circle c center A any radius over 1/2 AB
circle d center B same radius as c
point P where c meets d, upper
point Q where c meets d, not P
line PQ
point M where PQ meets AB' > method
"$PROGRAM" --problem problem method > out
test "$(grep -c '^Figure [0-9]*: confirmed exactly' out)" = 500

# Makes 200 free choices in one figure. Each has to keep clear of all the points before it.
{
  echo 'given O = (0, 0)'
  for n in $(seq 1 100); do
    echo "circle c$n center O any radius
point P$n anywhere on c$n
claim P$n is on c$n"
  done
} > many
"$PROGRAM" many > out
