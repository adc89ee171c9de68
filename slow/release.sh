#!/bin/sh
# Releases programs that import this package, each in a new project, and runs them. An importer
# proves many of the package's claims again, without the help of proofs/found/, so this can fail
# though the package's own proofs pass. Run it from the package's folder.
set -eu

package=$PWD
work=$(mktemp -d)
trap 'rm -rf "$work"' EXIT

# Prints the code of one of README.md's examples, counting from 1.
example() {
  awk -v wanted="$1" '/^```/ { inside = /stet/ && ++seen == wanted; next } inside' README.md
}

# Prints the lines that README.md says that example prints.
promised() {
  grep '^It prints ' README.md | sed -n "$1p" | grep -o '`[^`]*`' | tr -d '`'
}

# Releases the program on standard input, which has to print $2. $1 names it.
release() (
  stet new "$work/$1" tool empty </dev/null
  cd "$work/$1"
  sed -i '/^limits/,$d' package.stet
  cat >src/main.stet
  stet add "$package" remote/prefetch
  stet release
  printed=$(out/main)
  [ "$printed" = "$2" ] || { echo "$1 printed \"$printed\", and not \"$2\"" >&2; exit 1; }
)

for n in $(seq "$(grep -c '^```stet' README.md)"); do
  example "$n" | release "example_$n" "$(promised "$n")"
done

{ echo 'must terminate'; example 1; } | release example_1_ending "$(promised 1)"

sed 's|^import prefetch|import remote/prefetch|' slow/every_call.stet |
  release every_call "$(stet run slow/every_call.stet)"
