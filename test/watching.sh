#!/bin/sh
# Checks that a program which changes the reserve while it watches a collection doesn't compile.
set -eu

mkdir -p tmp
program=tmp/watching.stet
trap 'rm -f "$program"' EXIT

# Checks a program whose `after_pass` is the given statement.
check_with() {
  cat > "$program" <<END
import markcopy { Heap }

fn main() {
  var heap = Heap.new(1 << 20)
  heap.set_reserve(0)
  _ = heap.collect_watching((between, _) => {
    $1
  })
}
END
  stet check "$program" 2>&1
}

check_with '_ = between.budget.reserve_blocks'
check_with 'between.set_reserve(0) catch _ {}' | grep 'error: immutable'
check_with 'heap.set_reserve(between.budget.block_bytes) catch _ {}' | grep 'error: edit-overlap'
