#!/bin/sh
# Adds the package to a new program that says `must not panic`, and proves that program. The
# package's own proofs can't show this, since Stet assumes less about code that has been added.
set -e

package=$PWD
shop=$(mktemp -d)
trap 'rm -rf "$shop"' EXIT
cd "$shop"
stet new . tool empty > /dev/null
stet add "$package" shop/cascade > /dev/null

cat > src/main.stet <<'STET'
must not panic

import shop/cascade { Candidate }

fn main() -> u8 {
  page = cascade.rank([:words], [Candidate { id: 1 }], offset: 0, limit: 20) catch _ { return 1 }
  if page.results.size == 1 { 0 } else { 1 }
}
STET

stet prove --thorough
