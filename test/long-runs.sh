#!/bin/sh
# Runs each of the benchmark's shapes for a million rounds, and checks its slope, its tape's size
# and its folds. A shape that took quadratic time at any stage would run into the timeout.
set -e
mkdir -p tmp
stet build bench/main.stet -o tmp/long-runs

# check SHAPE SLOPE MOST_STEPS [--width]
check() {
  line=$(timeout 60 tmp/long-runs 1000000 --check "$1" $4)
  echo "$line"
  case "$line" in
    *" slope=$2"*" exact=true "*) ;;
    *) echo "expected a slope of $2, and exact folds"; exit 1 ;;
  esac

  steps=${line#*steps=}
  [ "${steps%% *}" -le "$3" ]
}

check logistic 0.1600 4000      # 1 / rate^2
check pendulum -2995112. 4000   # From a separate run in forward mode
check lorenz 0.2722 3004000     # The slope of the fixed point, sqrt(8/3 * (rho - 1))
check heat 0.0100 1004000       # Every cell ends at the mean of 100.
check dense 0.0200 25000        # Every item is the mean of 50.
check total 1.0000 1500000
check fit -10.0000 1000004      # -2 * (6 - 1)
check trail 1000000.0000 1500000

check logistic 0.1600 4000 --width
check pendulum -2995112. 4000 --width
check lorenz 0.2722 4000 --width
check heat 0.0100 5000 --width
check dense 0.0200 5000 --width
check total 1.0000 2000000 --width
check fit -10.0000 1000004 --width
check trail 1000000.0000 2000000 --width
