expect Bitmap.new().highest() is none

test "of any two priorities, the higher is found, and the other once that is cleared" {
  for high in 0..256 {
    for low in 0..high {
      var bitmap = Bitmap.new()
      bitmap.set(low)
      bitmap.set(high)
      expect bitmap.highest() == high
      bitmap.clear(high)
      expect bitmap.highest() == low
      bitmap.clear(low)
      expect bitmap.highest() is none
    }
  }
}

test "a summary bit stays set until the last priority of its group is cleared" {
  var bitmap = Bitmap.new()
  bitmap.set(32)
  bitmap.set(47)
  expect bitmap.summary == 0b100 and bitmap.groups[2] == 0x8001
  bitmap.clear(47)
  expect bitmap.summary == 0b100 and bitmap.groups[2] == 0x0001
  bitmap.clear(32)
  expect bitmap.summary == 0 and bitmap.groups[2] == 0
}
