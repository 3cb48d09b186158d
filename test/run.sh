#!/bin/sh
# Runs the built program, $PROGRAM, on a real disk. It starts in an empty folder.
set -eu

kilobytes() { du -k "$1" | cut -f1; }

# A cave of ten miles square takes next to no space.
"$PROGRAM" create hill.cave
[ "$(stat -c %s hill.cave)" -gt 1000000000000 ]
[ "$(kilobytes hill.cave)" -le 16 ]

# A tidy gives an erased survey's space back, and keeps the file's permissions.
echo '-7000,-7000,-1500 7000,6000,1500 4' | "$PROGRAM" paint hill.cave blunder
echo '0,0,0 40,0,0 2' | "$PROGRAM" paint hill.cave entrance
"$PROGRAM" connected hill.cave -7000,-7000,-1500 7000,6000,1500
"$PROGRAM" erase hill.cave blunder
[ "$(kilobytes hill.cave)" -gt 8000 ]
chmod 660 hill.cave
"$PROGRAM" tidy hill.cave
[ "$(kilobytes hill.cave)" -le 100 ]
[ "$(stat -c %a hill.cave)" = 660 ]
"$PROGRAM" connected hill.cave 0,0,0 40,0,0

# README.md's backup is the same cave, and keeps its holes.
cp --sparse=always hill.cave backup.cave
[ "$(kilobytes backup.cave)" -le 100 ]
[ "$("$PROGRAM" check backup.cave)" = "$("$PROGRAM" check hill.cave)" ]

# A long, narrow leg that only clips the corners of some tiles is still one passage.
echo '-60,45,90 90,-75,-30 1' | "$PROGRAM" paint hill.cave shaft
"$PROGRAM" connected hill.cave -60,45,90 90,-75,-30

# Through a symbolic link, it's the real file that's replaced.
mkdir elsewhere
ln -s ../hill.cave elsewhere/link
echo '40,0,0 40,40,0 2' | "$PROGRAM" paint elsewhere/link entrance
"$PROGRAM" tidy elsewhere/link
[ -L elsewhere/link ]
"$PROGRAM" connected hill.cave 0,0,0 40,40,0

# A second hard link would be left with the old file.
ln hill.cave twin
code=0
"$PROGRAM" tidy hill.cave || code=$?
[ "$code" = 2 ]
[ hill.cave -ef twin ]

# An answer that can't be written is trouble with a file.
code=0
"$PROGRAM" connected hill.cave 0,0,0 500,0,0 >/dev/full || code=$?
[ "$code" = 3 ]

# A tidy reports the space that the file really took, and now takes.
expect_true_report() {
  before=$(kilobytes "$1")
  report=$("$PROGRAM" tidy "$1")
  [ "$report" = "the cave took $before KiB, and now takes $(kilobytes "$1") KiB" ]
}

rm twin
expect_true_report hill.cave

# That goes for a cave of any size, as it grows by scattered tiles.
"$PROGRAM" create growing.cave
expect_true_report growing.cave
for tiles in 1 5 50 2000; do
  for n in $(seq "$tiles"); do
    point="$((n % 50 * 30 + 7)),$((n / 50 * 15 + 7)),7"
    echo "$point $point 1"
  done | "$PROGRAM" paint growing.cave "trip$tiles"
  expect_true_report growing.cave
done

# README.md's way to correct a trip moves the stations of one that hangs from it.
printf '1 = 0,0,0\n3 2 10 000 +90 2\n1 2 20 090 0 1.5\n3 4 10 030 -10 1\n' >entrance.txt
printf 'entrance:4 1 24.92 267.5 0 1\n1 entrance:1 14.8 177.5 54 1\n' >loop.txt
expect_trips() {
  "$PROGRAM" traverse pot.cave entrance entrance.txt
  report=$("$PROGRAM" traverse pot.cave loop loop.txt --declination 2.5)
  [ "$report" = "line 2: loop:1 to entrance:1 misses by $1 m" ]
  [ "$("$PROGRAM" stations pot.cave | tail -n 1)" = "loop:1 $2 loop" ]
}

"$PROGRAM" create pot.cave
expect_trips 0.29 0,8.53,-11.74
sed -i 's/^1 2 20 /1 2 20.5 /' entrance.txt
"$PROGRAM" erase pot.cave loop
"$PROGRAM" erase pot.cave entrance
expect_trips 0.58 0.5,8.53,-11.74
