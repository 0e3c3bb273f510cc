import ./helpers { ordinary, show_of }

test "a frame has a packet for each patched universe, lowest first" {
  show = show_of("""
    lamp A at 0,0 {ordinary}
    lamp B at 5,0 {ordinary}
    patch A universe 32767 address 507 pan 1,2 -270..270 tilt 3,4 -125..125 shutter 5 closed 1 open 2 hold 6=9
    patch B universe 258 address 1 pan 2,1 270..-270 tilt 3,5 -110..110 shutter 6 closed 3 open 4
    route R height 0
    0:00:00 5,5
    0:00:01 5,5
    """)
  frame = [
    Setting { pan: 9000, tilt: 4500, is_open: true },
    Setting { pan: 0, tilt: 11000, is_open: false },
  ]

  start: List<u8> = ['A', 'r', 't', '-', 'N', 'e', 't', 0, 0, 0x50, 0, 14, 77, 0]
  unpatched = List.filled(506, u8(0))
  expect packets(show.patches, 77, frame) == [
    start + [2, 1, 2, 0] + [0, 128, 255, 0, 255, 3] + unpatched,
    start + [255, 127, 2, 0] + unpatched + [170, 170, 174, 20, 2, 9],
  ]
}

test "the sequence goes from 1 to 255, and then starts again" {
  expect next_sequence(0) == 1 and next_sequence(254) == 255 and next_sequence(255) == 1
}
