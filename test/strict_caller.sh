#!/bin/sh
# Checks that a program which says `must not panic` can add the package and make each of its calls.
# slow/strict_caller.sh is the full check, and AGENTS.md says what to do if either one fails.
set -e

work=$(mktemp -d)
trap 'rm -rf "$work"' EXIT
mkdir "$work/package" "$work/shop"

# The copy leaves out the package's own `must` lines, which make `stet add` take ten times as long.
# The caller's line still covers all the code that it reaches.
cp -R ./*.stet proofs "$work/package"
sed '/^must /d' cascade.stet > "$work/package/cascade.stet"

cd "$work/shop"
stet new . tool empty > /dev/null
stet add "$work/package" shop/cascade > /dev/null

cat > src/main.stet <<'STET'
must not panic

import shop/cascade { Candidate }

fn make_each_call(a: Candidate, b: Candidate) {
  _ = cascade.rank([:words], [a, b], offset: 0, limit: 20)
  _ = cascade.rank_capped([:words], [a, b], "model", cap: 1, offset: 0, limit: 20)
  _ = cascade.explain_capped([:words], [a, b], "model", cap: 1, id: b.id)
  Console.print("{cascade.explain([:words], a, b)}")
}

fn main() -> u8 {
  make_each_call(Candidate { id: 1 }, Candidate { id: 2 }) catch _ { return 1 }
  0
}
STET

stet prove
