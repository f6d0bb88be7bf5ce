#!/bin/sh
# Adds the package to a new project as README.md says, and releases programs that use it.
#
# Such a release proves the package's claims again, and asks more of a lemma than `stet prove` does
# here: its numbers may be too large for an Int. So nothing else shows that users can ship.
set -eu

package=$PWD
work=$(mktemp -d)
trap 'rm -rf "$work"' EXIT
cd "$work"
stet new app tool empty > /dev/null
cd app
stet add "$package" ship/rangelog > /dev/null

# Prints one of README.md's blocks, given its language and its number among those.
block() {
  awk -v fence="\`\`\`$1" -v wanted="$2" '
    /^```/ { inside = !inside; on = inside && $0 == fence && ++count == wanted; next }
    on
  ' "$package/README.md"
}

# The examples get just the access that README.md says to give them.
awk -v line="$(block '' 1 | tail -n 1)" '{ print } /^limits/ { print line }' package.stet > allowed
mv allowed package.stet

# Releases the program on the standard input, and compares what that prints with the argument.
check() {
  cat > src/main.stet
  stet release
  printed=$(out/main)
  if [ "$printed" != "$1" ]; then
    printf 'The program printed:\n%s\nIt should have printed:\n%s\n' "$printed" "$1"
    exit 1
  fi
}

block stet 1 | check "$(block text 1)"
block stet 2 | check "$(block text 2)"

# A release only proves what its program needs, so each of the other ways in has a program too.
check '' << 'END'
import io
import ship/rangelog { Epoch, Observation }

fn main() {
  epochs = List.filled_by(60, t => Epoch {
    time: 1000 * t,
    observations: [Observation { satellite: 5, first: t }, Observation { satellite: 17 }],
  })

  io.save("voyage.log", rangelog.encode(epochs, 1000))
}
END

check 60 << 'END'
import io
import ship/rangelog

fn main() { Console.print("{rangelog.decode(io.read("voyage.log")).size}") }
END

check 2 << 'END'
import ship/rangelog { Encoder, Epoch, Salvager }

fn main() {
  var encoder = Encoder(1000), salvager = Salvager(), log = List<u8>()
  for time in [0, 1000] {
    encoder.begin_section()
    encoder.write(Epoch { time, observations: [] }, edit log)
  }

  salvager.push(log)
  Console.print("{Int(salvager.next() is not none) + salvager.finish().size}")
}
END
