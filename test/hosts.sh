#!/bin/sh
# Builds the library for C, and runs the C programs against it. It runs in the package's folder.
set -eu

stet build --lib c damper.stet -o dist/c
compile() {
  cc -O2 -Wall -Wextra -Werror -iquote dist/c "hosts/c/$1.c" dist/c/libdamper.a -lm -o "dist/$1"
}

compile checks
dist/checks
compile rough_road

# With enough gas, each minute is hotter and softer than the last, and nothing bubbles.
dist/rough_road 20 3 > dist/healthy.txt
awk '$1 ~ /^[0-9]+$/ {
  if ($7 != 0 || (rows++ && ($2 <= celsius || $6 >= watts))) bad = 1
  celsius = $2; watts = $6
} END { exit bad || rows != 3 }' dist/healthy.txt

# With too little, it bubbles. One of these only grazes the vapor pressure, at 26.726 s, and a
# tighter tolerance finds 363.
dist/rough_road 5 1 > dist/worn.txt
grep -q '^The rebound chamber bubbled 364 times' dist/worn.txt

status=0
dist/rough_road -1 2> dist/refused.txt || status=$?
[ "$status" = 2 ]
grep -qx 'gas.pressure must be positive' dist/refused.txt
