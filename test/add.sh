#!/bin/sh
# `stet add` checks the package's guards for any type of value, which nothing else here does.
set -eu

package=$(cd "$(dirname "$0")/.." && pwd)
folder=$(mktemp -d)
trap 'rm -rf "$folder"' EXIT

stet new "$folder/app" tool empty >/dev/null
cd "$folder/app"
stet add "$package" home/ranked
