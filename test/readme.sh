#!/bin/sh
# Runs each example in README.md, and compares what it prints with the block that follows it.
#
# To be quick, the examples import the package from its own folder. slow/readme.sh installs it.
set -eu

mkdir -p tmp
work=$(mktemp -d tmp/readme_XXXXXX)
trap 'rm -rf "$work"' EXIT

# Prints the nth block of one kind.
block() {
  awk -v fence="\`\`\`$1" -v n="$2" \
    '$0 == "```" { on = 0 } on { print } $0 == fence && ++seen == n { on = 1 }' README.md
}

count=$(grep -c '^```stet$' README.md)
for n in $(seq "$count"); do
  block stet "$n" | sed 's#^import admin/basket #import basket #' > "$work/main.stet"
  stet run "$work/main.stet" > "$work/printed"
  block text "$n" | diff - "$work/printed"
done
