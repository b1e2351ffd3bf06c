#!/bin/sh
# Builds an exchange's tooling with this package, and checks that each ban in README.md stops an early
# release wherever it's written and whatever the package is called, and stops no move.
set -e

package=$PWD
work=$(mktemp -d)
trap 'rm -rf "$work"' EXIT

# `must not panic` has a user's project prove the package's claims, which takes over a minute and has
# no bearing on a ban. So this adds a copy without that line, unless it's given a folder to add.
added=${1:-$work/peering}
if [ $# = 0 ]; then
  mkdir "$added"
  cp ./*.stet "$added"
  grep -vx 'must not panic' peering.stet > "$added/peering.stet"
fi

mkdir "$work/tooling"
cd "$work/tooling"

# Prints a function in which one member moves, which no ban stops, and then leaves, and another joins.
# If its place ($1) is the one that releases, it does that before the second joins.
handover() {
  line=
  if [ "$1" = "$releaser" ]; then line='_ = lan.release_early(first.ipv4, now)'; fi
  cat <<END
import $name { Lan, Prefixes }
$2

pub fn handover() -> Text {
  now = Moment.epoch()
  var lan = Lan.new(Prefixes.parse("192.0.2.0/24", "2001:db8::/64"), 24h)
  first = lan.assign(64496, now)
  _ = lan.move(first.connection, 64511, now)
  _ = lan.leave(64511, now)
  $line
  "{lan.assign(64497, now).ipv4}"
}

END
}

program() {
  handover "$1"
  echo "fn main() $uses { Console.print(handover()) }"
}

library() {
  handover "$1"
  echo "export fn run() -> Text $uses { handover() catch _ { \"refused\" } }"
}

# Writes the whole project, with an early release in one place ($1), or in none.
write_project() {
  releaser=$1
  handover helper > src/helper.stet
  {
    handover main 'import ./helper'
    echo "fn main() $uses { Console.print(\"{handover()} {helper.handover()}\") }"
  } > src/main.stet
  program second_tool > src/admin/main.stet
  program stray_tool > scripts/main.stet
  library library > library/library.stet
  library src_library > src/library.stet
  library top_library > library.stet
  {
    handover page
    echo 'view Page() { <p>{handover() catch _ { "refused" }}</p> }'
  } > site/src/app.stet
}

build() {
  case $1 in
    main | helper) stet build src/main.stet --dev -o tool ;;
    second_tool) stet build src/admin/main.stet --dev -o tool ;;
    stray_tool) stet build scripts/main.stet --dev -o tool ;;
    library) stet build library/library.stet --lib c --dev -o built ;;
    src_library) stet build src/library.stet --lib c --dev -o built ;;
    top_library) stet build library.stet --lib c --dev -o built ;;
    page) stet build site --dev ;;
  esac
}

expect_refusal() {
  if build "$2" 2> refusal; then
    echo "$2 was built, and not refused with: $1" >&2
    exit 1
  fi
  grep "$1" refusal
}

# A release in each of the given places ($2) is refused for the given reason ($1). Without one, they
# all still build.
expect_ban() {
  for place in $2; do
    write_project "$place"
    expect_refusal "$1" "$place"
    write_project none
    build "$place"
  done

  build main
  test "$(./tool)" = '192.0.2.2 192.0.2.2'
}

# The same, through each of the package's names.
expect_ban_by_any_name() {
  for name in old/peering ix/peering; do
    expect_ban "over-limits: .* $name/lan.Lan.release_early" "$1"
  done
}

# Makes the project's limits the blocks that are on standard input.
limit() { { cat unlimited; echo; cat; } > package.stet; }

# Prints README.md's first or second ($1) sample of limits.
readme_ban() {
  awk -v wanted="$1" '/^```/ { inside = 0 } /^limits/ && !inside { inside = ++seen }
    inside == wanted' "$package/README.md"
}

uses=
name=ix/peering
mkdir -p src/admin scripts library
cp "$package/package.stet" .
echo 'fn main() {}' > src/main.stet
stet add "$added" ix/peering
stet add "$added" old/peering
{ cat package.stet; printf '\nui site/\n'; } > unlimited
stet new site web
limit < /dev/null

# With no ban, the newcomer gets the released address.
write_project main
build main
test "$(./tool)" = '192.0.2.1 192.0.2.2'

# This holds only while the call is `restricted`. A list doesn't see another module's call, so
# README.md doesn't offer it as a ban.
uses='uses Console, Log'
expect_ban 'missing-uses: .*release_early' 'main second_tool library'
uses=

# One block covers the whole project.
readme_ban 1 | limit
expect_ban_by_any_name 'main helper second_tool stray_tool library src_library top_library page'

# The page has limits of its own, so each folder has a block. A program that has none is still bound
# under the package's first name.
readme_ban 2 | limit
expect_ban_by_any_name 'main helper second_tool library src_library page'
expect_ban 'over-limits: .*release_early' stray_tool

# The ban forbids other opt-outs too, until a line allows one. That lets no early release through.
readme_ban 1 | limit
cat > scripts/main.stet <<'END'
import system
fn main() { Console.print("{system.any_path("lan.json")}") }
END
expect_refusal 'over-limits: .*any_path' stray_tool
echo '  only scripts/main may use system.any_path' >> package.stet
build stray_tool
expect_ban_by_any_name stray_tool

# Another package can't make the call for a program, whether it's granted the call or trusted.
mkdir "$work/wrapper"
cp "$package/package.stet" "$work/wrapper"
releaser=wrapper
{
  printf 'pub module\n\n'
  handover wrapper | sed 's/^pub fn/fn/'
  echo 'pub fn run() -> Text uses Lan.release_early { handover() catch _ { "refused" } }'
} > "$work/wrapper/wrapper.stet"
(cd "$work/wrapper" && stet add "$added" ix/peering)

limit < /dev/null
stet add "$work/wrapper" ix/wrapper
cp package.stet ungranted
printf 'import ix/wrapper\nfn main() { Console.print(wrapper.run()) }\n' > scripts/main.stet
for right in ' trusted' '\n  may use ix/peering/lan.Lan.release_early'; do
  sed "\,^package ix/wrapper,s,\$,$right," ungranted > unlimited
  limit < /dev/null
  build stray_tool
  test "$(./tool)" = 192.0.2.1
  readme_ban 1 | limit
  expect_refusal 'over-limits: .*release_early' stray_tool
done
