# Helpers for the scripts that use the package from another project, as its users do. A release
# proves the package's claims again there, by stricter rules than it does here.

set -eu

package=$PWD
callers=$(mktemp -d)
trap 'rm -rf "$callers"' EXIT

# Makes a new program that has added the package, and goes to its folder.
new_caller() {
  echo "caller: $1"
  stet new "$callers/$1" tool empty >/dev/null
  cd "$callers/$1"
  stet add "$package" local/drivermatch >/dev/null
}

# Prints the block of code in README.md that has this text.
readme_block() {
  awk -v text="$1" '
    /^```/ { if (is_inside && index(block, text)) { printf "%s", block; is_found = 1; exit }
             is_inside = !is_inside; block = ""; next }
    { block = block $0 "\n" }
    END { if (!is_found) { print "README.md has no block with " text >"/dev/stderr"; exit 1 } }
  ' "$package/README.md"
}

# Runs the command, and checks that it prints just what's on standard input.
expect_output() {
  "$@" </dev/null >"$callers/output"
  diff - "$callers/output"
}

# Releases the program on standard input, which can embed saved.ddm. It has to print this.
release() {
  new_caller "$1"
  cp "$package/tests/saved/brackets3.ddm" src/saved.ddm
  cat >src/main.stet
  stet release
  echo "$2" | expect_output out/main
}
