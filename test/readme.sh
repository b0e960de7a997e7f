#!/bin/sh
# Runs README.md's example as a new user would, and checks that it prints just what's shown.
set -eu

package=$(pwd)
work=$(mktemp -d)
trap 'rm -rf "$work"' EXIT

# Prints the lines of the fenced block in this language.
block() {
  awk -v fence="\`\`\`$1" '/^```/ { inside = ($0 == fence); next } inside' "$package/README.md"
}

stet new "$work/user" tool empty
cd "$work/user"
stet add "$package" lab/profiles
block stet > src/main.stet
stet run src/main.stet > "$work/printed"
block text | diff - "$work/printed"
