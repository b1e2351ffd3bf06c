#!/bin/sh
# Builds an exchange's tooling with this package, and checks that each ban in README.md stops an early
# release wherever it's written and whatever the package is called, and stops no move.
. test/common.sh

# The package is added from the folder that's given, or else from a copy that's quick to add.
added=${1:-$work/peering}
if [ $# = 0 ]; then copy_package "$added"; fi

mkdir "$work/tooling"
cd "$work/tooling"

# handover NAME PLACE RELEASER
# Prints a function for PLACE, which imports the package as NAME. One member moves, which no ban
# stops, and then leaves, and another joins. If PLACE is RELEASER, it releases before that one joins.
handover() {
  local name="$1" place="$2" releaser="$3" release=
  if [ "$place" = "$releaser" ]; then release='_ = lan.release_early(first.ipv4, now)'; fi
  cat <<END
import $name { Lan, Prefixes }

pub fn handover() -> Text {
  now = Moment.epoch()
  var lan = Lan.new(Prefixes.parse("192.0.2.0/24", "2001:db8::/64"), 24h)
  first = lan.assign(64496, now)
  _ = lan.move(first.connection, 64511, now)
  _ = lan.leave(64511, now)
  $release
  "{lan.assign(64497, now).ipv4}"
}

END
}

# write_project NAME RELEASER [USES]
# Writes the whole project, which imports the package as NAME. It has an early release in the place
# RELEASER, which may be `none`. USES is a `uses` list for each program and library.
write_project() {
  local name="$1" releaser="$2" uses="$3"
  local program="fn main() $uses { Console.print(handover()) }"
  local library="export fn run() -> Text $uses { handover() catch _ { \"refused\" } }"
  local page='view Page() { <p>{handover() catch _ { "refused" }}</p> }'

  handover "$name" helper "$releaser" > src/helper.stet
  {
    echo 'import ./helper'
    handover "$name" main "$releaser"
    echo "fn main() $uses { Console.print(\"{handover()} {helper.handover()}\") }"
  } > src/main.stet
  { handover "$name" second_tool "$releaser"; echo "$program"; } > src/admin/main.stet
  { handover "$name" stray_tool "$releaser"; echo "$program"; } > scripts/main.stet
  { handover "$name" library "$releaser"; echo "$library"; } > library/library.stet
  { handover "$name" src_library "$releaser"; echo "$library"; } > src/library.stet
  { handover "$name" top_library "$releaser"; echo "$library"; } > library.stet
  { handover "$name" page "$releaser"; echo "$page"; } > site/src/app.stet
}

# build PLACE
build() {
  case $1 in
    main | helper) stet build src/main.stet --dev -o tool ;;
    second_tool) stet build src/admin/main.stet --dev -o tool ;;
    stray_tool) stet build scripts/main.stet --dev -o tool ;;
    library) stet build library/library.stet --lib c --dev -o built ;;
    src_library) stet build src/library.stet --lib c --dev -o built ;;
    top_library) stet build library.stet --lib c --dev -o built ;;
    page) stet build site --dev ;;
  esac
}

# expect_refusal REASON PLACE
expect_refusal() {
  local reason="$1" place="$2"
  if build "$place" 2> refusal; then
    echo "$place was built, and not refused with: $reason" >&2
    exit 1
  fi
  grep "$reason" refusal
}

# expect_ban NAME REASON PLACES [USES]
# A release in each of PLACES is refused for REASON. Without one, they all still build.
expect_ban() {
  local name="$1" reason="$2" places="$3" uses="$4" place
  for place in $places; do
    write_project "$name" "$place" "$uses"
    expect_refusal "$reason" "$place"
    write_project "$name" none "$uses"
    build "$place"
  done

  build main
  test "$(./tool)" = '192.0.2.2 192.0.2.2'
}

# expect_ban_by_any_name PLACES
expect_ban_by_any_name() {
  local places="$1" name
  for name in old/peering ix/peering; do
    expect_ban "$name" "over-limits: .* $name/lan.Lan.release_early" "$places"
  done
}

# limit BASE
# Makes package.stet from the file BASE, and the limits that are on standard input.
limit() { { cat "$1"; echo; cat; } > package.stet; }

# Prints README.md's first or second ($1) sample of the ban.
readme_ban() { readme_sample 'Banning early release' "$1"; }

mkdir -p src/admin scripts library
cp "$package/package.stet" .
echo 'fn main() {}' > src/main.stet
stet add "$added" ix/peering
stet add "$added" old/peering
{ cat package.stet; printf '\nui site/\n'; } > unlimited
stet new site web
limit unlimited < /dev/null

# With no ban, the newcomer gets the released address.
write_project ix/peering main
build main
test "$(./tool)" = '192.0.2.1 192.0.2.2'

# This holds only while the call is `restricted`. A list doesn't see another module's call, so
# README.md doesn't offer it as a ban.
expect_ban ix/peering 'missing-uses: .*release_early' 'main second_tool library' 'uses Console, Log'

# One block covers the whole project.
readme_ban 1 | limit unlimited
expect_ban_by_any_name 'main helper second_tool stray_tool library src_library top_library page'

# The page has limits of its own, so each folder has a block. A program that has none is still bound
# under the package's first name.
readme_ban 2 | limit unlimited
expect_ban_by_any_name 'main helper second_tool library src_library page'
expect_ban ix/peering 'over-limits: .*release_early' stray_tool

# The ban forbids other opt-outs too, until a line allows one. That lets no early release through.
readme_ban 1 | limit unlimited
cat > scripts/main.stet <<'END'
import system
fn main() { Console.print("{system.any_path("lan.json")}") }
END
expect_refusal 'over-limits: .*any_path' stray_tool
echo '  only scripts/main may use system.any_path' >> package.stet
build stray_tool
expect_ban_by_any_name stray_tool

# Another package can't make the call for a program, whether it's granted the call or trusted.
mkdir "$work/wrapper"
cp "$package/package.stet" "$work/wrapper"
{
  printf 'pub module\n\n'
  handover ix/peering wrapper wrapper | sed 's/^pub fn/fn/'
  echo 'pub fn run() -> Text uses Lan.release_early { handover() catch _ { "refused" } }'
} > "$work/wrapper/wrapper.stet"
(cd "$work/wrapper" && stet add "$added" ix/peering)

limit unlimited < /dev/null
stet add "$work/wrapper" ix/wrapper
cp package.stet ungranted
printf 'import ix/wrapper\nfn main() { Console.print(wrapper.run()) }\n' > scripts/main.stet
for right in ' trusted' '\n  may use ix/peering/lan.Lan.release_early'; do
  sed "\,^package ix/wrapper,s,\$,$right," ungranted > granted
  limit granted < /dev/null
  build stray_tool
  test "$(./tool)" = 192.0.2.1
  readme_ban 1 | limit granted
  expect_refusal 'over-limits: .*release_early' stray_tool
done
