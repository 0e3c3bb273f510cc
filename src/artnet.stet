// The Art-Net packets that carry a frame.
import ./frames { Setting }
import ./patches { Channel, Patches, Universe, universe_size }

// It's 0 before the first sending.
pub fn next_sequence(sequence: u8) -> u8 {
  claim result == if sequence == 255 { 1 } else { sequence + 1 }

  sequence % 255 + 1
}

fn packet(patches: Patches, universe: Universe, sequence: u8, frame: [Setting]) -> List<u8> {
  claim result.size == 530
  claim result[..18]
    == "Art-Net".bytes
      + [0, 0, 0x50, 0, 14, sequence, 0, u8(universe % 256), u8(universe / 256), 2, 0]
  claim every number in 1..=512 {
    match patches.outlets.get(Channel { universe, number }) {
      some(outlet) => result[17 + number] == outlet.value_in(frame)
      none => result[17 + number] == 0
    }
  }

  var bytes = copy "Art-Net\0".bytes
  bytes.put_le16(0x5000)  // The operation is ArtDmx.
  bytes.put_be16(14)      // The protocol's version.
  bytes.extend([sequence, 0])
  bytes.put_le16(u16(universe))
  bytes.put_be16(universe_size)
  for number in 1..=universe_size {
    outlet = patches.outlets.get(Channel { universe, number })
    bytes.push(if outlet is some(patched) { patched.value_in(frame) } else { 0 })
  }

  bytes
}

// One for each patched universe, lowest first.
pub fn packets(patches: Patches, sequence: u8, frame: [Setting]) -> List<List<u8>> {
  universes = Set.of(patches.outlets.map((channel, _) => channel.universe)).keys().sorted()
  universes.map(universe => packet(patches, universe, sequence, frame))
}
