#!/bin/sh
# Adds the package to a new program, and releases that.
#
# An importer proves the package's guards again, with its own formulas and without proofs/found/. So
# an edit can pass every check here, and still keep every importer from making a release.
set -eu

package=$(pwd)
program=$(mktemp -d)
trap 'rm -rf "$program"' EXIT
cd "$program"
stet new . tool empty > /dev/null
stet add "$package" local/pages > added.txt 2>&1 || { cat added.txt; exit 1; }
if grep 'unproved guard' added.txt; then exit 1; fi

cat > src/main.stet <<'END'
import local/pages { Sequence, Terms }

data Refused { why: Text }

fn conway(n: Int, edit a: Terms) -> Int {
  if n < 3 { return 1 }
  previous = a.get(n - 1)
  a.get(previous) + a.get(n - previous)
}

// It allocates, catches faults, adds work and has a failure of its own.
fn untidy(n: Int, edit a: Terms) -> Int {
  var parts = List<Int>()
  for k in 0..min(n, 5) {
    parts.push(a.get(k) catch _ { 0 })
  }

  a.add_work(3)
  if n == 77 { fail Refused { why: "term {n}" } }
  parts.sum() + 1
}

fn main() {
  var long = Sequence(1_000_000_000), short = Sequence(100), run = [0; 4]
  short.copy_terms(1, edit run, (n, edit a) => untidy(n, edit a))
  _ = short.copy_terms_with_budget(50, edit run, 0, (n, edit a) => untidy(n, edit a))
  _ = long.get_with_budget(1 << 24, 1000, conway)
  long.correct_from(100)
  Console.print("{long.get(1 << 24, conway)} {run}")
}
END

stet release
test "$(out/main)" = "8388608 [2, 4, 8, 16]"
