#!/bin/sh
# Adds the package to a new program, which is the demo, and proves that. A user's proof covers the
# package's own `proved require` lines again, and can fail where the package's proof passes.
# Run it from the package's folder.
set -e
package=$PWD
program=$(mktemp -d)
trap 'rm -rf "$program"' EXIT

stet new "$program" tool empty
cd "$program"
stet add "$package" local/clusters
rm -f src/main.tests
sed 's|^import clusters|import local/clusters|' "$package/demo/main.stet" > src/main.stet
stet prove --fresh
