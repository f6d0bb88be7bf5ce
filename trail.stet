// Remembers the section that salvage last read, so that it can tell a copy of it.
part of rangelog

// A section can be of any length, and memory mustn't grow with the voyage. So only this many of its
// CRCs are kept, and a copy that has matched them all is trusted for the rest.
const max_trail_crcs = 65_536

// The records of one section whose epochs have been given. It's empty for a log's first section,
// since a copy of that can't be told from a new log.
type Trail {
  size: Int = 0,
  crcs: List<u32> = [],
  last_crc: u32? = none,

  // How many records of the latest copy have been read.
  position: Int = 0,
} where 0 <= position <= size
  claim @crcs.size == min(@size, max_trail_crcs)

// Notes a record whose epoch is being given.
fn Trail.add(edit self, preface: Preface?, crc: u32) {
  claim @has_added(old self, preface, crc)

  if preface is some(:later(_)) {
    @position = 0
  } else if preface is not none or @size == 0 {
    self = Trail {}
    return
  }

  @crcs.truncate(@position)
  if @position < max_trail_crcs { @crcs.push(crc) }
  @size = @position.checked_add(1) else stream_is_too_long()
  (@position, @last_crc) = (@size, crc)
}

// Returns whether this record begins a copy, and if so moves to just after it.
fn Trail.begin_copy(edit self, preface: Preface?, crc: u32) -> Bool {
  if preface is not some(:later(_)) or not @has(0, crc) { return false }
  @position = 1
  true
}

// Returns whether this record is the copy's next, and has been given. If so, it moves past it.
fn Trail.continue_copy(edit self, preface: Preface?, crc: u32) -> Bool {
  if preface is not none or not @has(@position, crc) { return false }
  @position += 1
  true
}

fn Trail.has(self, position: Int, crc: u32) -> Bool {
  position < @size and (position >= max_trail_crcs or @crcs.get(position) == crc)
}

// Whether a section with this preface comes straight after the last record that was given.
fn Trail.leads_to(self, preface: Preface?) -> Bool {
  preface is some(:later(tie)) and @last_crc == tie
}
