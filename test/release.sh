#!/bin/sh
# Adds the package to a new project as README.md says, and releases programs that use it.
#
# Such a release proves the package's claims again, and asks more of a lemma than `stet prove` does
# here: its numbers may be too large for an Int. So nothing else shows that users can ship.
set -eu

package=$PWD
work=$(mktemp -d)
trap 'rm -rf "$work"' EXIT
cd "$work"
stet new app tool empty > /dev/null
cd app
stet add "$package" ship/rangelog > /dev/null

# Prints README.md's example of this number.
example() {
  awk -v wanted="$1" '/^```/ { on = /stet/ && ++count == wanted; next } on' "$package/README.md"
}

# Releases the program on the standard input, and compares what that prints with the argument.
check() {
  cat > src/main.stet
  stet release
  printed=$(out/main)
  if [ "$printed" != "$1" ]; then
    printf 'The program printed:\n%s\nIt should have printed:\n%s\n' "$printed" "$1"
    exit 1
  fi
}

sixty_epochs=$(seq -f '%g: 2 satellites' 0 1000 59000)
example 1 | check "$sixty_epochs"
