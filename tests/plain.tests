// A slow, plain encoder that follows the format's description, and calls nothing of the package's.
// It keeps past values where the real one keeps differences, and writes a bit at a time.
import crc
import leb128
import rangelog { Epoch, Observation }

fn put_fixed(edit bits: List<Bool>, number: u64, count: Int) {
  for i in 0..count { bits.push((number >> i) % 2 == 1) }
}

fn put_wide(edit bits: List<Bool>, number: u64) {
  put_fixed(edit bits, u64(number.bit_width()), 7)
  put_fixed(edit bits, number, number.bit_width())
}

fn put_rice(edit bits: List<Bool>, number: u64, shift: Int) {
  zeros = min(number >> shift, 24)
  put_fixed(edit bits, 0, Int(zeros))
  if zeros == 24 { return put_wide(edit bits, number) }
  bits.push(true)
  put_fixed(edit bits, number, shift)
}

data Average { level: Int, divisor: Int = 2 }

fn Average.shift(self) -> Int { min(@level / 256, 32) }

fn Average.learn(edit self, code: u64) {
  @level += (256 * min(code.bit_width(), @shift() + 5) - @level).floor_div(@divisor)
  @divisor = min(2 * @divisor, 16)
}

// The history has the oldest value first.
data Series {
  order: Int,
  history: List<Int> = [],
  gap: Int = 0,
  since_gap: Int = 0,
  average: Average = Average { level: 0 },
}

fn Series.is_settled(self) -> Bool { @history.size == @order }

fn Series.shift(self) -> Int { min(@average.shift() + @gap, 32) }

fn Series.predicted(self) -> Int {
  match @history {
    [a] => a
    [a, b] => 2 *% b -% a
    [a, b, c] => 3 *% c -% 3 *% b +% a
    else => 0
  }
}

fn Series.append(edit self, value: Int) {
  @history.push(value)
  if @history.size > @order { @history.remove(0) }
}

fn Series.move_by(edit self, amount: Int) { @history = @history.map(value => value +% amount) }

fn Series.miss(edit self, wander: Int) {
  if not @is_settled() or @since_gap > 0 or @gap == 4 {
    self = Series { order: @order }
    return
  }

  @gap += 1
  @append(@predicted() +% wander)
}

fn Series.accept(edit self, value: Int, error: Int) {
  if not @is_settled() { @average = Average { level: 256 * 10 } }
  if @gap > 0 {
    if @since_gap == 0 { @move_by(error) }
    @since_gap += 1
    if @since_gap == @order { (@gap, @since_gap) = (0, 0) }
  }

  @append(value)
}

fn Series.put(edit self, edit bits: List<Bool>, value: Int, wander: Int, reference_shift: Int) {
  error = value -% @predicted() -% wander
  code = leb128.zigzag(error)
  if not @is_settled() {
    put_wide(edit bits, code)
    @append(value)
    @average = Average { level: 256 * min(code.bit_width() + 2, 64) }
    return
  }

  put_rice(edit bits, code, @shift())
  if code >> max(@shift(), reference_shift) >= 24 {
    self = Series { order: @order, history: [value] }
    return
  }

  if @gap == 0 { @average.learn(code) }
  @accept(value, error)
}

data Satellite {
  signals: Int = 0,

  // The frequency of the latest range, or 0 before there is one.
  frequency: Int = 0,
  range: Series = Series { order: 3 },
  offset: Series = Series { order: 2 },
}

data Model {
  version: Int,
  interval: Int,
  time: Int = 0,
  time_average: Average = Average { level: 0 },
  clock_average: Average = Average { level: 16 * 256 },
  large_errors: Int = 0,
  was_huge: Bool = false,
  guess: Int = 0,
  satellites: Map<u16, Satellite> = Map(),
}

fn Model.put_time(edit self, edit bits: List<Bool>, time: Int) {
  code = leb128.zigzag(time -% @time -% @interval)
  put_rice(edit bits, code, @time_average.shift())
  @time_average.learn(code)

  steps = (2 * (i128(time) - i128(@time)) + i128(@interval)) / (2 * i128(@interval))
  for _ in 0..if steps < 1 { 10 } else { Int(min(steps - 1, 10)) } {
    for _, edit satellite in @satellites {
      satellite.range.miss(0)
      satellite.offset.miss(0)
    }
  }

  @time = time
}

fn put_change(edit bits: List<Bool>, edit lowest: Int, number: u16, signals: Int) {
  bits.push(true)
  put_rice(edit bits, u64(Int(number) - lowest), 4)
  put_fixed(edit bits, u64(signals), 3)
  lowest = Int(number) + 1
}

fn Model.put_roster(edit self, edit bits: List<Bool>, seen: Map<u16, Observation>) {
  for number, _ in seen { _ = @satellites.get_or_insert(number, Satellite {}) }
  var lowest = 0
  for number in @satellites.keys().sorted() {
    signals = if seen.get(number) is some(it) {
      1 + Int(it.first is not none) + 2 * Int(it.second is not none)
    } else {
      0
    }

    if replace(edit @satellites[number].signals, signals) == signals { continue }
    put_change(edit bits, edit lowest, number, signals)
  }

  bits.push(false)
}

// Whether the error of the only settled satellite is taken for the clock's.
fn Model.believes(self, lone: u16, error: Int, hints: [Int]) -> Bool {
  if leb128.zigzag(error) >> @clock_average.shift() < 24 {
    return @satellites[lone].range.shift() < @clock_average.shift()
      or @satellites.any((number, it) => number != lone and it.range.history.size > 0)
  }

  farthest =
    hints.map(hint => i128(max(hint, error)) - i128(min(hint, error))).max() else return false
  16 * farthest < max(i128(error), -i128(error))
}

fn frequency_of(seen: Observation) -> Int {
  if seen.first is none { 2 } else { 1 }
}

// Whether the observation's range isn't on the frequency of its satellite's history.
fn Model.has_switched(self, seen: Observation) -> Bool {
  satellite = @satellites[seen.satellite]
  @version > 1 and satellite.range.history.size > 0 and satellite.frequency != frequency_of(seen)
}

fn magnitude(number: Int) -> i128 { i128(number).abs() }

// Of two middle errors, it's the one nearer zero. It belongs to the first satellite that has it.
fn median_of(votes: [(u16, Int)]) -> (u16, Int) {
  errors = votes.map(vote => vote.1).sorted()
  middles = [errors[(errors.size - 1) / 2], errors[errors.size / 2]]
  median = middles.min_by(magnitude) else panic("there are two")
  votes.first_where(vote => vote.1 == median) else panic("it's someone's error")
}

fn Model.put_reference(self, edit bits: List<Bool>, reference: u16?) {
  position = @satellites.count((number, _) => reference is some(it) and number <= it)
  put_fixed(edit bits, u64(position), @satellites.size.bit_width())
}

// With no satellite settled, returns the reference, the jump, and what's taken back from the guess.
fn Model.early_jump(self, hints: [(u16, Int)], guess: Int) -> (u16, Int, Int)? {
  if @version == 1 or hints.is_empty() { return none }
  longest = try hints.map(hint => @satellites[hint.0].range.history.size).max()
  (reference, error) =
    median_of(hints.filter(hint => @satellites[hint.0].range.history.size == longest))
  if guess != 0 and longest == 2 {
    return if magnitude(error) < magnitude(guess) {
      (reference, 0, error)
    } else {
      (reference, error -% guess, guess)
    }
  }

  near = hints.count(hint => 16 * (i128(hint.1) - i128(error)).abs() < magnitude(error))
  is_large = leb128.zigzag(error) >> @clock_average.shift() >= 24
  if is_large and near > max(hints.size / 2, 1) { (reference, error, 0) } else { none }
}

fn Model.put_early_jump(edit self, edit bits: List<Bool>, reference: u16, jump: Int, motion: Int) {
  @put_reference(edit bits, reference)
  bits.push(true)
  put_wide(edit bits, leb128.zigzag(jump))
  put_wide(edit bits, leb128.zigzag(motion))
  if @satellites[reference].range.history.size == 1 { @guess = jump }
  for _, edit satellite in @satellites {
    edit series = satellite.range
    series.move_by(jump)

    // The motion comes off the values that were there when the guess was made.
    if series.history.size == 2 { series.history[0] -%= motion }
    if series.history.size == 3 { series.move_by(0 -% motion) }
  }
}

// Returns the reference satellite, and the wander.
fn Model.put_clock(edit self, edit bits: List<Bool>, observations: [Observation]) -> (u16?, Int) {
  var votes = List<(u16, Int)>(), hints = List<(u16, Int)>()
  for seen in observations {
    series = @satellites[seen.satellite].range
    range = seen.first else seen.second else continue
    if @has_switched(seen) {
      offset = @satellites[seen.satellite].offset.predicted()
      as_before = if seen.first is none { range -% offset } else { seen.second else range }
      hints.push((seen.satellite, as_before -% series.predicted()))
    } else if series.is_settled() {
      votes.push((seen.satellite, range -% series.predicted()))
    } else if series.history.size > 0 {
      hints.push((seen.satellite, range -% series.predicted()))
    }
  }

  guess = replace(edit @guess, 0)
  if votes.is_empty() and @early_jump(hints, guess) is some((witness, jump, motion)) {
    @put_early_jump(edit bits, witness, jump, motion)
    return (witness, 0)
  }

  is_lone_vote_believed =
    votes is [(lone, error)] and @believes(lone, error, hints.map(hint => hint.1))
  if votes.size < 2 and not is_lone_vote_believed {
    @put_reference(edit bits, none)
    return (none, 0)
  }

  (reference, median) = median_of(votes)
  @put_reference(edit bits, reference)

  code = leb128.zigzag(median)
  scaled = code >> @clock_average.shift()
  is_huge = scaled >= 64 * 24
  @large_errors = if scaled >= 24 { @large_errors + 1 } else { 0 }
  is_jump = 1 <= @large_errors <= 2 or (is_huge and (@large_errors == 3 or not @was_huge))
  @was_huge = is_huge
  bits.push(is_jump)
  if is_jump {
    put_wide(edit bits, code)
    for _, edit satellite in @satellites { satellite.range.move_by(median) }
    return (reference, 0)
  }

  put_rice(edit bits, code, @clock_average.shift())
  @clock_average.learn(code)
  (reference, median)
}

fn Average.save(self, edit bits: List<Bool>) {
  put_fixed(edit bits, u64(@level), 15)
  put_fixed(edit bits, u64(@divisor.bit_width() - 2), 2)
}

fn Series.save(self, edit bits: List<Bool>, base: Int) {
  // No series is broken between epochs.
  for (number, count) in [(@order - 2, 1), (@history.size, 2), (0, 1), (@gap, 3), (@since_gap, 2)] {
    put_fixed(edit bits, u64(number), count)
  }

  differences = match @history {
    [a] => [a -% base, 0, 0]
    [a, b] => [b -% base, b -% a, 0]
    [a, b, c] => [c -% base, c -% b, c -% 2 *% b +% a]
    else => [0, 0, 0]
  }

  for number in differences { put_wide(edit bits, leb128.zigzag(number)) }
  @average.save(edit bits)
}

fn Model.preface(self, tie: u32) -> List<Bool> {
  var bits: List<Bool> = [true], lowest = 0
  put_fixed(edit bits, tie, 32)
  put_wide(edit bits, leb128.zigzag(@time))
  @time_average.save(edit bits)
  @clock_average.save(edit bits)

  numbers = @satellites.keys().sorted()
  for number in numbers {
    put_change(edit bits, edit lowest, number, @satellites[number].signals)
  }

  bits.push(false)

  satellites = numbers.map(number => @satellites[number])
  base = satellites.first_where(it => it.range.history.size > 0)?.range.predicted() else 0
  put_fixed(edit bits, u64.wrap(base), 64)
  for satellite in satellites {
    bits.push(satellite.frequency == 2)
    satellite.range.save(edit bits, base)
    satellite.offset.save(edit bits, 0)
  }

  bits
}

fn Model.record(edit self, take bits: List<Bool>, epoch: Epoch) -> List<u8> {
  seen = Map.of(epoch.observations, it => (it.satellite, it))
  @put_time(edit bits, epoch.time)
  @put_roster(edit bits, seen)
  (reference, wander) = @put_clock(edit bits, epoch.observations)
  reference_shift = if reference is some(number) { @satellites[number].range.shift() } else { 0 }

  for number in @satellites.keys().sorted() {
    it = seen.get(number) else Observation { satellite: number }
    has_switched = @has_switched(it)
    edit satellite = @satellites[number]
    if satellite.signals > 1 { satellite.frequency = frequency_of(it) }
    if satellite.signals == 1 { bits.push(false) }
    match it.first else it.second {
      none => satellite.range.miss(wander)
      some(range) if has_switched => {
        put_wide(edit bits, leb128.zigzag(range -% satellite.range.predicted() -% wander))
        satellite.range = Series { order: 3, history: [range] }
      }
      some(range) if reference == number => satellite.range.accept(range, 0)
      some(range) => satellite.range.put(edit bits, range, wander, reference_shift)
    }

    if it.first is some(first) and it.second is some(second) {
      satellite.offset.put(edit bits, second -% first, 0, 0)
    } else {
      satellite.offset.miss(0)
    }
  }

  @satellites.retain((_, it) => it.signals + it.range.history.size + it.offset.history.size > 0)
  var bytes = List.filled(bits.size.ceil_div(8), u8(0))
  for at, bit in bits { bytes[at / 8] += u8(bit) << (at % 8) }
  bytes
}

pub fn put_number(edit frame: List<u8>, number: Int, version: Int) {
  if version == 1 { return leb128.put(edit frame, u64(number)) }
  byte = number % 64 + if number >= 64 { 64 } else { 0 }
  frame.push(u8(byte + 128 * (byte.count_ones() % 2)))
  if number >= 64 { put_number(edit frame, number / 64, version) }
}

// The earlier versions are here so that tests can make old logs.
pub fn encode(
  epochs: [Epoch],
  interval: Int,
  version: Int = 3,
  section_length: Int = 300,
) -> List<u8> {
  var model = Model { version, interval }, log = List<u8>(), check = u32(0)
  for at, epoch in epochs {
    var frame = List<u8>(), preface = List<Bool>()
    has_preface = version == 3 and at % section_length == 0
    if has_preface {
      preface = if at == 0 { [false] } else { model.preface(tie: check) }
    }

    if at == 0 or has_preface {
      frame.grow_by(if version == 1 { 1 } else { 4 }, 0)
      frame.extend(['R', 'L', if version == 3 { '3' } else { u8(version) }])
      put_number(edit frame, interval, version)
      check = 0
    }

    record = model.record(preface, epoch)
    put_number(edit frame, record.size, version)
    frame.extend(record)
    check = crc.crc32c(check, frame)
    log.extend(frame)
    if has_preface { log.put_le32(check) } else { log.put_le16(u16.wrap(check)) }
  }

  log
}
