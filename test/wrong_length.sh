#!/bin/sh
# Checks that the prover refuses a caller that gives `Rhythms.of` a channel of the wrong length.
# A plain `require` would pass every other check, but would catch that only at run time.
set -eu

mkdir -p tmp
trap 'rm -f tmp/caller.stet' EXIT

# Proves a program that passes these samples with a transform for four.
prove_caller() {
  cat > tmp/caller.stet <<END
import /core/real_fourier { RealFourier }
import /core/rhythms { Rhythms }

fn main() {
  samples: List<F64> = [$1]
  _ = Rhythms.of([samples], RealFourier.new(4))
}
END
  stet prove tmp/caller.stet 2>&1
}

prove_caller "1.0, 2.0, 3.0, 4.0"

if report=$(prove_caller "1.0, 2.0, 3.0"); then
  echo "three samples were accepted with a transform for four"
  exit 1
fi

# It has to be refused for that reason, and not for some other.
echo "$report"
echo "$report" | grep -qF 'values.size == transform.length'
