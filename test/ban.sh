#!/bin/sh
# Builds an exchange's tool with this package, and checks that each ban in README.md stops exactly the
# tools that release an address early.
set -e

package=$PWD
work=$(mktemp -d)
trap 'rm -rf "$work"' EXIT
cd "$work"

release='_ = lan.release_early(first.ipv4, now)'

# Writes a tool that runs the given line between one member's leaving and another's joining. A second
# argument is its `uses` list.
write_tool() {
  cat > src/main.stet <<END
import ix/peering { Lan, Prefixes }

fn main() $2 {
  now = Clock.now()
  var lan = Lan.new(Prefixes.parse("192.0.2.0/24", "2001:db8::/64"), 24h)
  first = lan.assign(64496, now)
  _ = lan.leave(64496, now)
  $1
  Console.print("{first.ipv4} {lan.assign(64497, now).ipv4}")
}
END
}

expect_output() {
  stet build src/main.stet --dev -o tool
  test "$(./tool)" = "$1"
}

# The tool that releases is refused for the given reason, and the one that doesn't still works.
expect_ban() {
  write_tool "$release" "$2"
  if stet build src/main.stet --dev -o tool 2> refusal; then
    echo "a tool that makes the banned call was built, and not refused with: $1" >&2
    exit 1
  fi
  grep "$1" refusal

  write_tool '' "$2"
  expect_output '192.0.2.1 192.0.2.2'
}

forbid() {
  cp unlimited package.stet
  printf '\nlimits src/main.stet\n  nobody may use %s\n' "$1" >> package.stet
}

mkdir src
cp "$package/package.stet" .
write_tool "$release"
stet add "$package" ix/peering
cp package.stet unlimited
expect_output '192.0.2.1 192.0.2.1'

# This holds only while the call is `restricted`.
expect_ban 'missing-uses: .*release_early' 'uses Clock, Console, Log'

forbid ix/peering/lan.Lan.release_early
expect_ban 'release_early, which nobody may use'

# This holds only while the call has a `weakens` clause.
forbid 'other opt-outs'
expect_ban 'opt-outs. refuses .*release_early'

# The ban that README.md gives, word for word, stops a project's second tool too.
cp unlimited package.stet
(echo; sed -n '/^limits/,/^```/p' "$package/README.md" | grep -v '^```') >> package.stet
write_tool "$release"
mkdir src/admin
cp src/main.stet src/admin/
write_tool ''
if stet build src/admin/main.stet --dev -o tool; then
  echo "a second tool was built under the ban, and reassigns a held address: $(./tool)" >&2
  exit 1
fi
