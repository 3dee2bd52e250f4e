#!/bin/sh
# Has the compiler check that a user's reads allocate nothing, apart from a circle's list of terms.
#
# `claim never allocates` allows no exception, so it can't stand on `Sequence.get` itself. This
# copies the package, leaves that one list empty, and puts the claim on a caller of every read.
set -eu

copy=$(mktemp -d)
trap 'rm -rf "$copy"' EXIT
mkdir "$copy/store"
cp package.stet pages.stet "$copy"
cp store/*.stet "$copy/store"
sed 's/terms: @route\[..listed\].list()/terms: []/' store/stack.stet > "$copy/store/stack.stet"
sed '/^pub fn make_every_call/a\
  claim never allocates
' proved.stet > "$copy/proved.stet"
grep -q 'claim never allocates' "$copy/proved.stet"

cd "$copy"
stet prove proved.stet make_every_call
