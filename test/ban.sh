#!/bin/sh
# Builds an exchange's tool with this package, and checks that the ban in README.md stops exactly the
# tools that release an address early.
set -e

package=$PWD
work=$(mktemp -d)
trap 'rm -rf "$work"' EXIT
cd "$work"

# Writes a tool that runs the given line between one member's leaving and another's joining.
write_tool() {
  cat > src/main.stet <<END
import ix/peering { Lan, Prefixes }

fn main() {
  now = Clock.now()
  var lan = Lan.new(Prefixes.parse("192.0.2.0/24", "2001:db8::/64"), 24h)
  first = lan.assign(64496, now)
  _ = lan.leave(64496, now)
  $1
  Console.print("{first.ipv4} {lan.assign(64497, now).ipv4}")
}
END
}

expect_output() {
  stet build src/main.stet --dev -o tool
  test "$(./tool)" = "$1"
}

mkdir src
cp "$package/package.stet" .
write_tool '_ = lan.release_early(first.ipv4, now)'
stet add "$package" ix/peering
expect_output '192.0.2.1 192.0.2.1'

cat >> package.stet <<END

limits src/main.stet
  nobody may use ix/peering/lan.Lan.release_early
END

if stet build src/main.stet --dev -o tool 2> refusal; then
  echo 'a tool that makes the banned call was built' >&2
  exit 1
fi
grep 'release_early, which nobody may use' refusal

write_tool ''
expect_output '192.0.2.1 192.0.2.2'
