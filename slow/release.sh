#!/bin/sh
# Adds the package to a new project as README.md says, and releases programs that use it.
#
# Such a release proves the package's claims again, and asks more of a lemma than `stet prove` does
# here: its numbers may be too large for an Int. So nothing else shows that users can ship.
set -eu

package=$PWD
work=$(mktemp -d)
trap 'rm -rf "$work"' EXIT
cd "$work"
stet new app tool empty > /dev/null
cd app
stet add "$package" ship/rangelog > /dev/null

# Prints README.md's example of this number.
example() {
  awk -v wanted="$1" '/^```/ { on = /stet/ && ++count == wanted; next } on' "$package/README.md"
}

# Releases the program on the standard input, and compares what that prints with the argument.
check() {
  cat > src/main.stet
  stet needs src/main.stet --fix > /dev/null  # This lets the program use voyage.log.
  stet release
  printed=$(out/main)
  if [ "$printed" != "$1" ]; then
    printf 'The program printed:\n%s\nIt should have printed:\n%s\n' "$printed" "$1"
    exit 1
  fi
}

sixty_epochs=$(seq -f '%g: 2 satellites' 0 1000 59000)
example 1 | check "$sixty_epochs"

# A release only proves what its program needs, so each of the other ways in has a program too.
check '' << 'END'
import io
import ship/rangelog { Epoch, Observation }

fn main() {
  epochs = List.filled_by(60, t => Epoch {
    time: 1000 * t,
    observations: [Observation { satellite: 5, first: t }, Observation { satellite: 17 }],
  })

  io.save("voyage.log", rangelog.encode(epochs, 1000))
}
END

check 60 << 'END'
import io
import ship/rangelog

fn main() { Console.print("{rangelog.decode(io.read("voyage.log")).size}") }
END

example 2 | check "$sixty_epochs"

check 2 << 'END'
import ship/rangelog { Encoder, Epoch, Salvager }

fn main() {
  var encoder = Encoder(1000), salvager = Salvager(), log = List<u8>()
  for time in [0, 1000] {
    encoder.begin_section()
    encoder.write(Epoch { time, observations: [] }, edit log)
  }

  salvager.push(log)
  Console.print("{Int(salvager.next() is not none) + salvager.finish().size}")
}
END
