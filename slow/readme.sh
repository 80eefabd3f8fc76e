#!/bin/sh
# Follows the steps in README.md from an empty folder, and compares what each example prints with
# what the README says. It takes a minute or two.
set -eu

package=$(cd "$(dirname "$0")/.." && pwd)
work=$(mktemp -d)
trap 'rm -rf "$work"' EXIT

# A new user has none of the proofs that this machine has found.
export STET_CACHE="$work/cache"

# Prints the nth block of one kind.
block() {
  awk -v fence="\`\`\`$1" -v n="$2" \
    '$0 == "```" { on = 0 } on { print } $0 == fence && ++seen == n { on = 1 }' "$package/README.md"
}

mkdir "$work/app"
cd "$work/app"
eval "$(block sh 1 | sed 's#PATH/TO/BASKET#"$package"#')"

count=$(grep -c '^```stet$' "$package/README.md")
for n in $(seq "$count"); do
  block stet "$n" > src/main.stet
  eval "$(block sh 2)" > "$work/printed"
  block text "$n" | diff - "$work/printed"
  echo "ok: example $n"
done
