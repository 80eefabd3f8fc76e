#!/bin/sh
# Installs the package into fresh programs as README.md says, and releases each of them.
#
# A program proves the package's claims again for itself, and may miss a proof that `stet prove`
# finds in this folder. So run this after any change to a claim or a proof, or to the code that
# they're about. It takes some minutes.
set -eu

package=$(cd "$(dirname "$0")/.." && pwd)
work=$(mktemp -d)
trap 'rm -rf "$work"' EXIT

# A new user has none of the proofs that this machine has found.
export STET_CACHE="$work/cache"
failures=0

# Runs a command in a program's folder, and shows what it printed if it fails.
check() {
  folder=$1
  shift
  if (cd "$work/$folder" && "$@") > "$work/log" 2>&1; then
    echo "ok: $folder: $1"
  else
    echo "FAILED with exit code $?: $folder: $1"
    cat "$work/log"
    failures=$((failures + 1))
  fi
}

install() { stet add "$package" admin/basket; }

release() {
  stet accept &&
    git add -A &&
    git -c user.name=test -c user.email=test@example.com commit -qm "Use the basket" &&
    stet release
}

# Installs the package in one of Stet's starters, and starts an empty basket at the top of `main`.
starter() {
  name=$1
  stet new "$work/$name" "$@" > /dev/null
  check "$name" install
  main="$work/$name/src/main.stet"
  awk '/^import / && !seen++ { print "import admin/basket { Basket }" }
       { print }
       /^fn main\(/ { print "  _ = Basket.new([])" }' "$main" > "$work/main"
  mv "$work/main" "$main"
  grep -q Basket.new "$main"
  check "$name" release
}

# Releases the program on standard input, in place of the tool starter's code.
program() {
  cp -R "$work/tool" "$work/$1"
  rm -r "$work/$1/src/"* "$work/$1/test"
  cat > "$work/$1/src/main.stet"
  check "$1" release
}

starter tool
starter server no-accounts

program count <<'END'
import admin/basket { Basket }

fn count(basket: Basket) -> Int {
  claim result >= 0

  basket.pending().size
}

fn main() {
  var basket = Basket.new([])
  basket.add(:create("bo", Map()))
  Console.print("{count(basket)}")
}
END

program apply_at_once <<'END'
import admin/basket { Basket }

fn apply_at_once(edit basket: Basket) {
  claim succeeds

  basket.apply(basket.preview())
}

fn main() {
  var basket = Basket.new([])
  basket.tick([basket.add(:create("bo", Map()))])
  apply_at_once(edit basket)
  Console.print("{basket.base.size()}")
}
END

program unrelated_claim <<'END'
import admin/basket { Basket }

fn pages(rows: Size) -> Int {
  claim result >= 0

  rows / 20
}

fn main() {
  var basket = Basket.new([])
  creation = basket.add(:create("sce", Map()))
  basket.correct(creation, :key, "sec")
  basket.tick_all()
  basket.apply(basket.preview())
  Console.print("{pages(basket.base.list().size)}")
}
END

[ "$failures" = 0 ]
