# What the scripts that import the package share. It leaves them in a new program's folder, with the
# package added and the checks that a new program comes with.
set -eu

package=$(cd "$(dirname "$0")/.." && pwd)
folder=$(mktemp -d)
trap 'rm -rf "$folder"' EXIT

stet new "$folder/app" tool empty >/dev/null
cd "$folder/app"

# This also checks the package's guards for any type of value.
stet add "$package" home/ranked >/dev/null
program=$folder/app/out/main

# Prints the README's first block in this language, under this heading.
readme_block() {
  awk -v heading="## $1" -v fence='```'"$2" '
    $0 == heading { is_under = 1 }
    is_inside && $0 == "```" { exit }
    is_inside { print }
    is_under && $0 == fence { is_inside = 1 }
  ' "$package/README.md"
}

fail() {
  echo "$1" >&2
  exit 1
}

expect_same() {
  [ "$1" = "$2" ] || fail "expected \"$2\", but got \"$1\""
}
