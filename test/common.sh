# The setup for a script that uses the package from a project of its own. Source it from the
# package's top. `package` is then that folder, and `work` is an empty one that's removed at the end.
set -e

package=$PWD
work=$(mktemp -d)
trap 'rm -rf "$work"' EXIT

# Copies the package to a new folder ($1), without `must not panic`. That line has a user's project
# prove the package's claims, which takes over a minute and changes nothing that the package does.
copy_package() {
  mkdir "$1"
  cp -R "$package"/*.stet "$package/lan" "$1"
  grep -vx 'must not panic' "$package/peering.stet" > "$1/peering.stet"
}

# readme_sample HEADING NUMBER
# Prints one of the code blocks in a section of README.md, counting from 1.
readme_sample() {
  awk -v heading="## $1" -v wanted="$2" '
    /^## / { section = $0 }
    /^```/ { inside = !inside; if (inside && section == heading) seen++; next }
    inside && section == heading && seen == wanted' "$package/README.md"
}
