// Laws that involve both ends of a log. This file has no "pub module" line, so the package's users
// can't import it.
import ./rangelog { Epoch, Interval }

// Every time, measurement and absence comes back exactly.
pub proof fn decoding_undoes_encoding(epochs: [Epoch], interval: Interval) {
  claim if rangelog.encode(epochs, interval) returns bytes { rangelog.decode(bytes) == epochs }
}
