# What the scripts in test/ share. Each program in this folder imports the package as a user's would,
# and is tried in a new project of its own. The package.stet here keeps them out of the package's
# proofs, which are made for every item type that its project uses, and don't hold for a NaN.
set -eu

package=$(pwd)
importers=$package/test/importers
work=$(mktemp -d)
trap 'rm -rf "$work"' EXIT

# Moves into a new project, whose src/ is the given folder, or has the given file as its main.stet.
new_project() {
  cd "$(mktemp -d -p "$work")"
  cp "$importers/package.stet" .
  if [ -d "$1" ]; then
    cp -R "$1" src
  else
    mkdir src
    cp "$1" src/main.stet
  fi

  stet add "$package" local/runlist
}

# The program that's named first has to be proved, pass its tests and be released. Run with the
# arguments 5 and 12, it then has to print just the lines that follow.
releases() {
  new_project "$1"
  shift
  stet prove --thorough
  stet test --thorough
  stet release
  out/main 5 12 > printed
  for line in "$@"; do printf '%s\n' "$line"; done | diff - printed
}

# Prints the README's first example, as a program that proves its guards.
first_example() {
  printf 'must only panic explicitly\n\n'
  awk '/^```$/ { exit } is_code { print } /^```stet$/ { is_code = 1 }' "$package/README.md"
}
