#!/bin/sh
# Releases programs that import the package and say `must only panic explicitly`, and runs them.
set -eu
. test/importer/project.sh
enter_project tool empty

# Releases the program that's on standard input, which has to print the lines that are given.
expect_release() {
  cat >src/main.stet
  stet release
  out/main >printed
  printf '%s\n' "$@" | diff - printed
}

# Prints the README's example that has this number.
readme_example() {
  awk -v wanted="$1" '/^```/ { shown = /stet/ && ++seen == wanted; next } shown' "$package/README.md"
}

{ echo 'must only panic explicitly'; echo; readme_example 1; } |
  expect_release '100 scanline' '200 sample' '200 scanline'
