#!/bin/sh
# Publishes the package to a scratch folder, and checks that a game which trusts it may assume its
# claims and rely on each law. Run this from the package's folder. It takes several minutes.
set -e

package=$PWD
folder=$(mktemp -d)
trap 'rm -r "$folder"' EXIT

# Publishing writes package.proved beside the source, so this publishes a copy.
mkdir "$folder/nanospace"
cp -R *.stet *.tests proofs "$folder/nanospace"
cd "$folder/nanospace"

stet publish "$folder/releases" nanospace 1.0 > "$folder/log" 2>&1 || { cat "$folder/log"; exit 1; }
cat "$folder/log"

# Publishing passes with these warnings, but one is enough to stop a game from assuming any claim.
if grep -qE 'not-assumed|will have to prove' "$folder/log"; then exit 1; fi
grep -q 'will assume its claims' "$folder/log"

# A game that assumes the claims knows different things from one that proves them again.
"$package/slow/every_law.sh" "$folder"/releases/*.tar
