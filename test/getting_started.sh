#!/bin/sh
# Runs README.md's first example, and checks that it prints what README.md says.
. test/helpers.sh

readme_block 'Getting started' stet > "$scratch/example"
new_game first < "$scratch/example"
readme_block 'Getting started' text | expect_output stet run
