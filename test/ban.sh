#!/bin/sh
# Builds an exchange's tooling with this package, and checks that each ban in README.md stops an early
# release wherever it's written, and stops nothing else.
set -e

package=$PWD
work=$(mktemp -d)
trap 'rm -rf "$work"' EXIT

# `must not panic` has a user's project prove the package's claims, which takes over a minute and has
# no bearing on a ban. So this adds a copy without that line, unless it's given a folder to add.
added=${1:-$work/peering}
if [ $# = 0 ]; then
  mkdir "$added"
  cp ./*.stet "$added"
  grep -vx 'must not panic' peering.stet > "$added/peering.stet"
fi

mkdir "$work/tooling"
cd "$work/tooling"

# The places in a project where the call could be written.
places='main helper second_tool library'

# Prints a function in which one member moves, which no ban stops, and then leaves, and another joins.
# If its place ($1) is the one that releases, it does that before the second joins.
handover() {
  line=
  if [ "$1" = "$releaser" ]; then line='_ = lan.release_early(first.ipv4, now)'; fi
  cat <<END
import $name { Lan, Prefixes }
$2

pub fn handover() -> Text {
  now = Moment.epoch()
  var lan = Lan.new(Prefixes.parse("192.0.2.0/24", "2001:db8::/64"), 24h)
  first = lan.assign(64496, now)
  _ = lan.move(first.connection, 64511, now)
  _ = lan.leave(64511, now)
  $line
  "{lan.assign(64497, now).ipv4}"
}

END
}

# Writes the whole project, with an early release in one place ($1), or in none.
write_project() {
  releaser=$1
  handover helper > src/helper.stet
  {
    handover main 'import ./helper'
    echo "fn main() $uses { Console.print(\"{handover()} {helper.handover()}\") }"
  } > src/main.stet
  {
    handover second_tool
    echo "fn main() $uses { Console.print(handover()) }"
  } > src/admin/main.stet
  {
    handover library
    echo "export fn run() -> Text $uses { handover() catch _ { \"refused\" } }"
  } > library.stet
  if [ -d site ]; then
    {
      handover page
      echo 'view Page() { <p>{handover() catch _ { "refused" }}</p> }'
    } > site/src/app.stet
  fi
}

build() {
  case $1 in
    main | helper) stet build src/main.stet --dev -o tool ;;
    second_tool) stet build src/admin/main.stet --dev -o tool ;;
    library) stet build library.stet --lib c --dev -o built ;;
    page) stet build site --dev ;;
  esac
}

# A release in each of the given places ($2) is refused for the given reason ($1). Without one, they
# all still build.
expect_ban() {
  for place in $2; do
    write_project "$place"
    if build "$place" 2> refusal; then
      echo "an early release in $place was built, and not refused with: $1" >&2
      exit 1
    fi
    grep "$1" refusal

    write_project none
    build "$place"
  done

  build main
  test "$(./tool)" = '192.0.2.2 192.0.2.2'
}

# Makes the project's limits the block that's on standard input.
limit() { { cat unlimited; echo; cat; } > package.stet; }

readme_ban() { sed -n '/^limits/,/^```/p' "$package/README.md" | grep -v '^```'; }

uses=
name=ix/peering
mkdir -p src/admin
cp "$package/package.stet" .
write_project main
stet add "$added" ix/peering
stet add "$added" old/peering
cp package.stet unlimited

# With no ban, the newcomer gets the released address.
build main
test "$(./tool)" = '192.0.2.1 192.0.2.2'

# This holds only while the call is `restricted`. A list doesn't see another module's call, so
# README.md doesn't offer it as a ban.
uses='uses Console, Log'
expect_ban 'missing-uses: .*release_early' 'main second_tool library'
uses=

readme_ban | limit
expect_ban 'release_early, which nobody may use' "$places"

name=old/peering
expect_ban 'over-limits: .*old/peering/.*release_early' main
name=ix/peering

# This holds only while the call has a `weakens` clause.
readme_ban | sed 's/may use .*/may use other opt-outs/' | limit
expect_ban 'opt-outs. refuses .*release_early' "$places"

# Programs that have a block each are all bound by an `only` line in one.
limit <<END
limits src/main.stet
  $(grep -o 'only deps/[^`]*' "$package/README.md")

limits src/admin/main.stet
  may read data
END
expect_ban 'release_early, which only deps/ix.peering may use' 'main helper second_tool'

# A web page has limits of its own, so README.md leaves such a project just the `only` line.
stet new site web
printf '\nui site/\n' >> unlimited
limit <<END
limits src/main.stet
  $(grep -o 'only deps/[^`]*' "$package/README.md")

limits site
  may connect to self
END
expect_ban 'over-limits: .*release_early' page
