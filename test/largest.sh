#!/bin/sh
# Runs the built program, $PROGRAM, on the largest numbers and on a very long command line.
set -eu

"$PROGRAM" 65535x65534 --pixel 65533:65535 --protect 1x1 --slack 0 \
  -t 65535p -t 65535x60001 -d fine -d coarse:mod=4096 -d flexible:mod=2,pixels=any > out
grep -q '^65535p .* flexible$' out

"$PROGRAM" 65535x65535 --pixel 65533:65535 --protect 1x1 --slack 0 --chroma 420 --filters \
  -t 65535p -t 65535x60001 -d fine -d coarse:mod=4095 -d flexible:pixels=any > out
grep -q ' flexible  *scale=65534:65534,setsar=65533/65535:max=65535$' out

# A crop of an odd source, with the whole cut on each side in turn.
for case in "top 65534x60000 65535:60001:0:5534" "bottom 65534x60000 65535:60001:0:0" \
  "left 60000x65534 60001:65535:5534:0" "right 60000x65534 60001:65535:0:0"; do
  set -- $case
  "$PROGRAM" 65535x65535 --protect 1x1 --allow crop --chroma 420 --filters --cut-from "$1" \
    -t 65535p -d "one:mod=$2" > out
  grep -q " crop=$3:exact=1," out
done

# No frame suits this one, so the search has to try millions of them.
code=0
"$PROGRAM" 65535x65534 -t 65535p -d even:mod=2 --allow crop > out 2> err || code=$?
test "$code" = 1
grep -q "doesn't serve even" out

targets=$(seq -f '--target=%gp' 200 20 4180)
devices=$(for n in $(seq 200); do echo "--device=d$n:mod=$((n % 32 + 1)),pixels=$n"; done)
for options in "" --share "--chroma 420 --filters" "--chroma 422 --filters --share"; do
  "$PROGRAM" 7680x4182 $targets $devices $options > out
  grep -q '^200p ' out
  test "$(grep -c "doesn't serve" out)" = 0
done

# The film is too wide for each of these at most targets, so it's sought in the device's own width.
narrow=$(for n in $(seq 200); do echo "-d d$n:mod=$((n % 32 + 1)),max=$((400 + n))x4180"; done)
for options in "" --share; do
  "$PROGRAM" 7680x4182 $targets $narrow $options > out
  test "$(grep -c "doesn't serve" out)" = 0
done

"$PROGRAM" 65535x65535 -t 65535p -d half:max=32767x65535 > out
grep -q '^65535p  *32767x32767 ' out
