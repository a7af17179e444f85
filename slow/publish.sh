#!/bin/sh
# Publishes the package to a scratch folder, and checks that a game which trusts it may assume its
# claims and rely on each law. Run this from the package's folder. It takes several minutes.
. test/helpers.sh

# Publishing writes package.proved beside the source, so this publishes a copy.
mkdir "$scratch/nanospace"
cp -R *.stet *.tests position proofs "$scratch/nanospace"
cd "$scratch/nanospace"

log=$scratch/log
stet publish "$scratch/releases" nanospace 1.0 > "$log" 2>&1 || { cat "$log"; exit 1; }
cat "$log"

# Publishing passes with these warnings, but one is enough to stop a game from assuming any claim.
if grep -qE 'not-assumed|will have to prove' "$log"; then exit 1; fi
grep -q 'will assume its claims' "$log"

# A game that assumes the claims knows different things from one that proves them again.
cd "$package"
slow/every_law.sh "$scratch"/releases/*.tar
