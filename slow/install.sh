#!/bin/sh
# Installs the package into fresh programs as README.md says, and releases each of them.
#
# A program proves the package's claims again for itself, and may miss a proof that `stet prove`
# finds in this folder. So run this after any change to a claim or a proof, or to the code that
# they're about. It takes some minutes.
set -eu

package=$(cd "$(dirname "$0")/.." && pwd)
work=$(mktemp -d)
trap 'rm -rf "$work"' EXIT

# A new user has none of the proofs that this machine has found.
export STET_CACHE="$work/cache"
failures=0

# Runs a command in a program's folder, and shows what it printed if it fails.
check() {
  folder=$1
  shift
  if (cd "$work/$folder" && "$@") > "$work/log" 2>&1; then
    echo "ok: $folder: $1"
  else
    echo "FAILED with exit code $?: $folder: $1"
    cat "$work/log"
    failures=$((failures + 1))
  fi
}

install() { stet add "$package" admin/basket; }

release() {
  stet accept &&
    git add -A &&
    git -c user.name=test -c user.email=test@example.com commit -qm "Use the basket" &&
    stet release
}

# Installs the package in one of Stet's starters, and starts an empty basket at the top of `main`.
starter() {
  name=$1
  stet new "$work/$name" "$@" > /dev/null
  check "$name" install
  main="$work/$name/src/main.stet"
  awk '/^import / && !seen++ { print "import admin/basket { Basket }" }
       { print }
       /^fn main\(/ { print "  _ = Basket.new([])" }' "$main" > "$work/main"
  mv "$work/main" "$main"
  grep -q Basket.new "$main"
  check "$name" release
}

# Releases the program on standard input, in place of the tool starter's code.
program() {
  cp -R "$work/tool" "$work/$1"
  rm -r "$work/$1/src/"* "$work/$1/test"
  cat > "$work/$1/src/main.stet"
  check "$1" release
}

starter tool
starter server no-accounts

program count <<'END'
import admin/basket { Basket }

fn count(basket: Basket) -> Int {
  claim result >= 0

  basket.pending().size
}

fn main() {
  var basket = Basket.new([])
  basket.add(:create("bo", Map()))
  Console.print("{count(basket)}")
}
END

program apply_at_once <<'END'
import admin/basket { Basket }

fn apply_at_once(edit basket: Basket) {
  claim succeeds

  basket.apply(basket.preview())
}

fn main() {
  var basket = Basket.new([])
  basket.tick([basket.add(:create("bo", Map()))])
  apply_at_once(edit basket)
  Console.print("{basket.base.size()}")
}
END

program unrelated_claim <<'END'
import admin/basket { Basket }

fn pages(rows: Size) -> Int {
  claim result >= 0

  rows / 20
}

fn main() {
  var basket = Basket.new([])
  creation = basket.add(:create("sce", Map()))
  basket.correct(creation, :key, "sec")
  basket.tick_all()
  basket.apply(basket.preview())
  Console.print("{pages(basket.base.list().size)}")
}
END

# A release only proves those of the package's claims that the program's own depend on. So this one
# has a claim that depends on each call, and a new call needs one too.
program every_call <<'END'
import admin/basket { Action, Basket, Change, Record, Slot }

fn start(records: [Record]) -> Basket {
  claim if succeeds { result.pending().is_empty() }

  Basket.new(records, ["mail"], ["team"])
}

fn add(edit basket: Basket, action: Action) {
  claim if succeeds { basket.pending().size == (old basket).pending().size + 1 }

  basket.add(action)
}

fn correct(edit basket: Basket, id: Int, slot: Slot, text: Str) {
  claim never panics
  claim basket.pending().size == (old basket).pending().size

  basket.correct(id, slot, text)
}

fn needs(basket: Basket, id: Int) -> Int {
  claim never panics
  claim if succeeds { result <= basket.pending().size }

  basket.prerequisites(id).size
}

fn tick(edit basket: Basket, ids: [Int]) {
  claim if succeeds {
    every change in basket.pending() {
      if ids.has(change.id) { change.mark == :ticked }
    }
  }

  basket.tick(ids)
}

fn tick_all(edit basket: Basket) {
  claim every change in basket.pending() { change.mark == :ticked }

  basket.tick_all()
}

fn untick(edit basket: Basket, ids: [Int]) {
  claim if succeeds {
    every change in basket.pending() {
      if ids.has(change.id) { change.mark == :unticked }
    }
  }

  basket.untick(ids)
}

fn untick_all(edit basket: Basket) {
  claim every change in basket.pending() { change.mark == :unticked }

  basket.untick_all()
}

fn left_over(basket: Basket) -> List<Change> {
  claim never panics
  claim every change in result { change.mark == :unticked }

  basket.preview().remaining()
}

fn apply(edit basket: Basket) {
  claim never panics
  claim succeeds and identical(basket.draft, old basket.draft)

  basket.apply(basket.preview())
}

fn discard(edit basket: Basket, ids: [Int]) {
  claim never panics
  claim succeeds and identical(basket.base, old basket.base)

  losses = basket.losses(ids) catch _ { return }
  basket.discard(losses)
}

fn get(basket: Basket, key: Str) -> Record? {
  claim if result is some(record) { record.key == key }

  basket.draft.get(key)
}

fn list(basket: Basket) -> List<Record> {
  claim result.size == basket.draft.size()

  basket.draft.list()
}

fn main() {
  var basket = start([])
  add(edit basket, :create("sce", Map()))
  correct(edit basket, 1, :key, "sec")
  Console.print("{needs(basket, 1)}")
  tick(edit basket, [1])
  tick_all(edit basket)
  untick(edit basket, [1])
  untick_all(edit basket)
  Console.print("{left_over(basket)}")
  apply(edit basket)
  discard(edit basket, [1])
  Console.print("{get(basket, "sec") is none} {list(basket).size}")
}
END

# README.md says that `add` is the only call that such a program can't make.
program never_panics <<'END'
must not panic

import admin/basket { Basket, Record }

fn run(records: [Record], id: Int, text: Str) {
  var basket = Basket.new(records, ["mail"], ["team"])
  basket.correct(id, :field("team"), text)
  basket.tick([id])
  basket.untick([id])
  basket.tick_all()
  basket.untick_all()
  for need in basket.prerequisites(id) { Console.print("{need.change} {need.reason}") }
  for change in basket.pending() + basket.preview().remaining() { Console.print("{change}") }
  basket.apply(basket.preview())
  basket.discard(basket.losses([id]))
  Console.print("{basket.draft.list().size} {basket.draft.get(text) is none} {basket.base.size()}")
}

fn main() { run([], 1, "sec") catch e { Console.print("{e}") } }
END

[ "$failures" = 0 ]
