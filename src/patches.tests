test "an angle becomes the nearest value, and a tie the higher, either way round" {
  (rising, falling) = (Travel { from: -27000, to: 27000 }, Travel { from: 27000, to: -27000 })
  expect [-27000, -1, 0, 9000, 27000].map(angle => rising.value(angle))
    == [0, 32766, 32768, 43690, 65535]
  expect [-27000, -1, 0, 9000, 27000].map(angle => falling.value(angle))
    == [65535, 32769, 32768, 21845, 0]
}

test "a value agrees with floating point" (travel: Travel, part: u32) {
  angle = min(travel.from, travel.to) + Int(part) % (travel.length() + 1)
  exact = F64((angle - travel.from) * 65535) / F64(travel.to - travel.from)
  expect F64(travel.value(angle)) == (exact + 0.5).floor()
}
