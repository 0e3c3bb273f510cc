// Reads a show file's patch lines.
part of show_file

fn Line.whole_number(self, text: Str, what: Str, low: Int, high: Int) -> Int {
  if text.to_int() is some(number) and low <= number <= high { return number }
  fail @mistake("{what} must be a whole number from {low} to {high}, but is '{text}'")
}

fn Line.value(self, text: Str) -> u8 { u8(@whole_number(text, "a value", 0, 255)) }

// Reads a channel that counts from 1 at the address.
fn Line.channel(self, text: Str, address: Channel) -> Channel {
  number = address.number + @whole_number(text, "a channel", 1, universe_size) - 1
  if number > universe_size {
    fail @mistake("channel {text} at address {address.number} is past {universe_size}")
  }

  Channel { ..address, number }
}

// Reads a motor's channels, as in "pan 1,2 -270..270".
fn Line.motor(edit self, motor: Motor, lamp: Lamp, address: Channel) -> List<(Channel, Role)> {
  pair = @field(motor.name)
  (coarse, some(fine)) =
    pair.cut(',') else fail @mistake("expected two channels such as 1,2, but found '{pair}'")
  (from, to) = @range(@word("the {motor.name} travel"), motor.name, 2 * full_turn)
  if from == to or not (Travel { from, to }).covers(motor.axis(lamp)) {
    fail @mistake("the {motor.name} travel doesn't cover the lamp's range")
  }

  travel = Travel { from, to }
  [
    (@channel(coarse, address), :coarse(motor, travel)),
    (@channel(fine, address), :fine(motor, travel)),
  ]
}

fn Line.shutter(edit self, address: Channel) -> (Channel, Role) {
  channel = @channel(@field("shutter"), address)
  closed = @value(@field("closed"))
  open = @value(@field("open"))
  if closed == open {
    fail @mistake("'closed' and 'open' must have different values")
  }

  (channel, :shutter(closed, open))
}

// Reads a held channel, as in "7=255".
fn Line.hold(self, text: Str, address: Channel) -> (Channel, Role) {
  (channel, some(value)) = text.cut('=')
    else fail @mistake("expected a channel and value such as 7=255, but found '{text}'")
  (@channel(channel, address), :held(@value(value)))
}

// Reads all that follows the lamp's name.
fn Line.roles(edit self, lamp: Lamp) -> List<(Channel, Role)> {
  universe = @whole_number(@field("universe"), "the universe", 0, 32767)
  number = @whole_number(@field("address"), "the address", 1, universe_size)
  address = Channel { universe, number }
  var roles = @motor(:pan, lamp, address)
  roles.append(@motor(:tilt, lamp, address))
  roles.push(@shutter(address))
  if @is_done() { return roles }
  roles.push(@hold(@field("hold"), address))
  while not @is_done() { roles.push(@hold(@word("a channel"), address)) }
  roles
}

// Reads the rest of a patch's line.
fn Line.patch(edit self, edit show: Show) {
  name = @word("a lamp's name")
  lamp = show.lamps.find_where(known => known.name == name)
    else fail @mistake("there's no lamp '{name}' above this line")
  if show.patches.lamps.has(lamp) { fail @mistake("the lamp '{name}' already has a patch") }
  for (channel, role) in @roles(show.lamps[lamp]) {
    if show.patches.add(channel, Outlet { lamp, role }) is some(owner) {
      fail @mistake("channel {channel} is already used by {show.lamps[owner.lamp].name}")
    }
  }
}
