#!/bin/sh
# Builds the library for C, and runs the C programs against it. It runs in the package's folder.
set -eu

stet build --lib c damper.stet -o dist/c
compile() {
  cc -O2 -Wall -Wextra -Werror -iquote dist/c "$1" dist/c/libdamper.a -lm -o "dist/$(basename "$1" .c)"
}

compile hosts/c/checks.c
dist/checks
compile hosts/c/many_steps.c
dist/many_steps

# Prints README.md's first block of code in this language.
readme_block() {
  awk -v fence='```'"$1" 'inside && $0 == "```" { exit } inside; $0 == fence { inside = 1 }' README.md
}

# README.md's C example prints what it shows.
readme_block c > dist/example.c
compile dist/example.c
dist/example > dist/example.txt
readme_block text | diff - dist/example.txt

compile hosts/c/rough_road.c

# With enough gas, each minute is hotter and softer than the last, and nothing bubbles.
dist/rough_road 20 3 > dist/healthy.txt
awk '$1 ~ /^[0-9]+$/ {
  if ($7 != 0 || (rows++ && ($2 <= celsius || $6 >= watts))) bad = 1
  celsius = $2; watts = $6
} END { exit bad || rows != 3 }' dist/healthy.txt

# With too little, it bubbles. One of these only grazes the vapor pressure, at 26.726 s, and a
# tighter tolerance finds 363, as tests/road.tests checks.
dist/rough_road 5 1 > dist/low_on_gas.txt
grep -q '^The rebound chamber bubbled 364 times' dist/low_on_gas.txt

# With air in the oil, it foams instead, and absorbs less.
dist/rough_road 5 1 5 > dist/worn.txt
awk 'function near(found, expected, allowed) { return (found - expected) ^ 2 <= allowed ^ 2 }
$1 == 1 {
  good = near($2, 35.6, 0.2) && near($6, 349, 3.49) && $7 == 0 && near($8, 0.433, 0.00433) && near($9, 587, 5)
} END { exit !good }' dist/worn.txt
grep -q '^The compression chamber foamed 0 times' dist/worn.txt

# A saturation pressure of 0 means no air.
dist/rough_road 5 1 0 > dist/airless.txt
grep -q '^The rebound chamber bubbled 364 times' dist/airless.txt
grep -q '^The rebound chamber foamed 0 times' dist/airless.txt

# Takes a pattern for the message, and then the arguments.
expect_refusal() {
  message=$1
  shift
  status=0
  dist/rough_road "$@" 2> dist/refused.txt || status=$?
  [ "$status" = 2 ]
  grep -qx "$message" dist/refused.txt
}

for bar in -1 1e-323 0.009; do
  expect_refusal 'gas.pressure must be at least 1,000 Pa' $bar
  expect_refusal 'air.saturation_pressure must be at least 1,000 Pa' 5 1 $bar
done
for bar in nan inf -inf; do
  expect_refusal 'air.saturation_pressure must be finite' 5 1 $bar
done
expect_refusal 'usage: .*' 5 0
expect_refusal 'usage: .*' 5 1.5
expect_refusal 'usage: .*' 5 1 5bar
expect_refusal 'usage: .*' 5 1 ''
expect_refusal 'usage: .*' 5 1 5 5
