#!/bin/sh
# Adds the package to a new program, as a user would, and proves importer/main.stet there. A user's
# proofs see less of a package than its own do, so they can fail while `stet prove` passes here.
set -eu

package=$PWD
scratch=$(mktemp -d)
trap 'rm -rf "$scratch"' EXIT

stet new "$scratch/importer" tool empty
cd "$scratch/importer"
stet add "$package" flow/regions
sed 's|^import regions|import flow/regions|' "$package/importer/main.stet" >src/main.stet
stet prove
