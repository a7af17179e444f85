#!/bin/sh
# Publishes the package to a scratch folder, and checks that a game which trusts it may assume its
# claims. Run this from the package's folder. It takes several minutes.
set -e

folder=$(mktemp -d)
trap 'rm -r "$folder"' EXIT

stet publish "$folder/releases" nanospace 1.0 > "$folder/log" 2>&1 || { cat "$folder/log"; exit 1; }
cat "$folder/log"
grep -q 'claims for any importer' "$folder/log"

# Publishing passes with these warnings, but one is enough to stop a game from assuming any claim.
if grep -qE 'not-assumed|will have to prove' "$folder/log"; then exit 1; fi
