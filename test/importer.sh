#!/bin/sh
# Proves careful_caller.stet as a program of its own that has added this package. Inside the project
# its proof can use the package's invariants and providers, so it may pass where a user's wouldn't.
set -eu

package=$PWD
program=$(mktemp -d)
trap 'rm -rf "$program"' EXIT
cd "$program"

mkdir src
sed 's|^import boundedqueue|import lab/boundedqueue|' \
  "$package/test/careful_caller.stet" > src/main.stet
head -n 1 "$package/package.stet" > package.stet

# This reports that the grant is missing. If it fails for another reason, so does the proof.
stet add "$package" lab/boundedqueue || true
echo '  may use tasks' >> package.stet
stet prove
