# What the scripts in test/ and slow/ share. Each starts in the package's folder, and loads this
# with `. test/helpers.sh`. It has no #! line, so `stet test --scripts` doesn't run it by itself.
set -e

package=$PWD
scratch=$(mktemp -d)
trap 'rm -r "$scratch"' EXIT

# Builds bench/NAME.stet and runs it. Without their times, its lines have to be those on standard
# input. Any words after the name are a command that runs it, such as `timeout 5`.
expect_totals() {
  benchmark=$1
  shift
  stet build "bench/$benchmark.stet" -o "$scratch/$benchmark" < /dev/null
  "$@" "$scratch/$benchmark" < /dev/null > "$scratch/output"
  cat "$scratch/output"

  sed 's/ in [0-9][^:]*:/:/' "$scratch/output" > "$scratch/totals"
  diff - "$scratch/totals"
}

# Runs a command, which has to succeed and print the lines on standard input.
expect_output() {
  "$@" < /dev/null > "$scratch/output"
  diff - "$scratch/output"
}

# Makes a project whose src/main.stet is on standard input, and leaves the shell in its folder. It
# adds this package's source. If a published release's tar file follows the name, it adds and trusts
# that instead.
new_game() {
  mkdir "$scratch/$1"
  cd "$scratch/$1"
  stet new . tool empty < /dev/null
  stet add "${2:-$package}" game/nanospace < /dev/null
  if [ -n "$2" ]; then sed -i '/^package game.nanospace /s/$/ trusted/' package.stet; fi
  cat > src/main.stet
}

# Prints the source of the modules that a game can import, along with that of their parts.
public_source() (
  cd "$package"
  for module in $(grep -l '^pub module' *.stet); do
    cat "$module" $(grep -lx "part of ${module%.stet}" *.stet */*.stet)
  done
)

public_calls() {
  public_source | sed -nE 's/^pub (inline )?fn ([A-Za-z0-9]+\.)?([a-z0-9_]+).*/\3/p'
}

public_laws() {
  public_source | sed -nE 's/^pub proof fn ([a-z0-9_]+).*/\1/p'
}

# Prints the first code block in the given language under one of README.md's headings.
readme_block() {
  sed -n "/^## $1\$/,\$p" "$package/README.md" | sed '1,/^```'"$2"'$/d' | sed '/^```$/,$d'
}
