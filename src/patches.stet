// Which DMX channel carries each motor and shutter, and the value that it has in a frame.
import ./frames { Setting }
import ./show { Angle, Axis, Lamp }

pub const universe_size = 512

pub type Universe = Int where 0 <= it <= 32767
pub type ChannelNumber = Int where 1 <= it <= universe_size

pub data Channel { universe: Universe, number: ChannelNumber }

pub Channel is Shown {
  fn text(self) -> Text { "{@universe}/{@number}" }
}

// A motor's angles at the values 0 and 65535.
pub data Travel { from: Angle, to: Angle } where from != to

pub fn Travel.length(self) -> Int { (@to - @from).abs() }

pub fn Travel.has(self, angle: Int) -> Bool { min(@from, @to) <= angle <= max(@from, @to) }

pub fn Travel.covers(self, axis: Axis) -> Bool {
  claim result == every angle in axis.low..=axis.high { @has(angle) }

  @has(axis.low) and @has(axis.high)
}

pub fn Travel.value(self, angle: Angle) -> u16 {
  require @has(angle)

  // The exact value is `scaled / @length()`. This is the nearest, and the higher of two that tie.
  spec scaled = (angle - @from).abs() * 65535
  claim (2 * result - 1) * @length() <= 2 * scaled < (2 * result + 1) * @length()

  // So the motor goes to within 0.011 degrees of the angle, whichever way round it travels.
  claim 10 * (@from * 65535 + result * (@to - @from) - angle * 65535).abs() <= 11 * 65535

  u16((2 * (angle - @from).abs() * 65535 + @length()) / (2 * @length()))
}

pub type Motor = pan | tilt

pub fn Motor.axis(self, lamp: Lamp) -> Axis {
  match self {
    :pan => lamp.pan
    :tilt => lamp.tilt
  }
}

fn Motor.angle(self, setting: Setting) -> Angle {
  match self {
    :pan => setting.pan
    :tilt => setting.tilt
  }
}

// What a channel does for its lamp.
pub type Role =
  | coarse(Motor, Travel)
  | fine(Motor, Travel)
  | shutter(closed: u8, open: u8)
  | held(u8)

// `lamp` is a position in the show's list.
pub data Outlet { lamp: Size, role: Role }

pub fn Outlet.value_in(self, frame: [Setting]) -> u8 {
  setting = frame[@lamp]
  match @role {
    :coarse(motor, travel) => u8(travel.value(motor.angle(setting)) / 256)
    :fine(motor, travel) => u8(travel.value(motor.angle(setting)) % 256)
    :shutter(closed, open) => if setting.is_open { open } else { closed }
    :held(value) => value
  }
}

pub type Patches {
  pub readonly outlets: Map<Channel, Outlet> = Map(),
  pub readonly lamps: Set<Size> = Set(),  // Those that have any.
}

pub fn Patches.new() -> Patches { Patches {} }

// Gives a channel to a lamp, unless it's taken. Then it returns what already has the channel.
pub fn Patches.add(edit self, channel: Channel, outlet: Outlet) -> Outlet? {
  claim result == (old @outlets).get(channel)
  claim @outlets.get(channel) == (result else outlet)

  // No lamp loses a channel, and none gains one that it didn't ask for.
  claim every other: Channel {
    if other != channel { @outlets.get(other) == (old @outlets).get(other) }
  }

  if @outlets.get(channel) is some(owner) { return owner }
  @outlets[channel] = outlet
  @lamps.add(outlet.lamp)
  none
}
