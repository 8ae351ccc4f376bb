// A set of priorities that finds its highest member in constant time.

pub const max_priority = 255  // the most urgent

pub type Priority = Int where 0 <= it <= max_priority

// A bit's place in a word, counted from the lowest.
type Bit = Int where 0 <= it < 16

// Priority p is bit p % 16 of groups[p / 16].
pub type Bitmap { pub readonly summary: u16 = 0, pub readonly groups: [u16; 16] = [0; 16] }
  // A group's summary bit is set exactly when one of its priorities' bits is.
  claim every group in 0..16 { is_set(@summary, group) == (@groups[group] != 0) }

fn is_set(word: u16, bit: Bit) -> Bool { ((word >> bit) & 1) == 1 }

fn mask(bit: Bit) -> u16 { u16(1) << bit }

fn highest_bit(word: u16) -> Bit {
  proved require word != 0
  claim is_set(word, result)
  claim every bit in 0..16 {
    if bit > result { not is_set(word, bit) }
  }

  15 - word.leading_zeros()
}

pub fn Bitmap.new() -> Bitmap {
  claim every priority: Priority { not result.has(priority) }

  Bitmap {}
}

pub fn Bitmap.has(self, priority: Priority) -> Bool {
  is_set(@groups[priority / 16], priority % 16)
}

pub fn Bitmap.set(edit self, priority: Priority) {
  claim every other: Priority { @has(other) == (other == priority or (old self).has(other)) }

  group = priority / 16
  @groups[group] |= mask(priority % 16)
  @summary |= mask(group)
}

pub fn Bitmap.clear(edit self, priority: Priority) {
  claim every other: Priority { @has(other) == (other != priority and (old self).has(other)) }

  group = priority / 16
  @groups[group] &= ~mask(priority % 16)
  if @groups[group] == 0 { @summary &= ~mask(group) }
}

// The plain version of `highest`, which is here to be compared with it.
fn Bitmap.scan_from_top(self) -> Priority? {
  var candidate = 255
  while candidate >= 0 {
    if @has(candidate) { return candidate }
    candidate -= 1
  }

  none
}

pub fn Bitmap.highest(self) -> Priority? {
  claim same as Bitmap.scan_from_top
  claim if result is some(found) { @has(found) }
  claim every priority: Priority {
    if @has(priority) { result is some(found) and priority <= found }
  }

  if @summary == 0 {
    // The scan passes over every priority.
    prove every i in 0..257 { Bitmap.scan_from_top.after(i).candidate == 255 - i }
    return none
  }

  group = highest_bit(@summary)
  top = group * 16 + highest_bit(@groups[group])

  // Nothing above `top` is set, so the scan gets that far, and stops there.
  prove every priority in top + 1..256 { not @has(priority) }
  prove every i in 0..256 - top { Bitmap.scan_from_top.after(i).candidate == 255 - i }
  top
}
