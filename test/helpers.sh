# What the scripts in test/ and slow/ share. Each starts in the package's folder, and loads this
# with `. test/helpers.sh`. It has no #! line, so `stet test --scripts` doesn't run it by itself.
set -e

package=$PWD
scratch=$(mktemp -d)
trap 'rm -r "$scratch"' EXIT

# Builds bench/NAME.stet and runs it. Without their times, its lines have to be those on standard
# input. Any words after the name are a command that runs it, such as `timeout 5`.
expect_totals() {
  benchmark=$1
  shift
  stet build "bench/$benchmark.stet" -o "$scratch/$benchmark" < /dev/null
  "$@" "$scratch/$benchmark" < /dev/null > "$scratch/output"
  cat "$scratch/output"

  sed 's/ in [0-9][^:]*:/:/' "$scratch/output" > "$scratch/totals"
  diff - "$scratch/totals"
}

# Runs a command, which has to succeed and print the lines on standard input.
expect_output() {
  "$@" < /dev/null > "$scratch/output"
  diff - "$scratch/output"
}
