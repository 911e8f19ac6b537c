#!/bin/sh
# Checks that README.md's first example is a whole program, which prints what's shown below it.
set -eu

mkdir -p tmp
trap 'rm -f tmp/example.stet tmp/example.out' EXIT

# Prints README.md's first block in this language.
first_block() {
  awk -v fence="\`\`\`$1" 'inside && /^```/ { exit } inside; $0 == fence { inside = 1 }' README.md
}

# Inside its own folder, the package goes by its bare name.
first_block stet | sed 's|lab/surrogates|surrogates|' > tmp/example.stet
stet run tmp/example.stet > tmp/example.out
first_block text | diff - tmp/example.out
