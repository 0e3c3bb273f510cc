// Which DMX channel carries each motor and shutter, and the value that it has in a frame.
import ./show { Angle, Axis }

pub const universe_size = 512

pub type Universe = Int where 0 <= it <= 32767
pub type ChannelNumber = Int where 1 <= it <= universe_size

pub data Channel { universe: Universe, number: ChannelNumber }

pub Channel is Shown {
  fn text(self) -> Text { "{@universe}/{@number}" }
}

// A motor's angles at the values 0 and 65535.
pub data Travel { from: Angle, to: Angle } where from != to

pub fn Travel.length(self) -> Int { (@to - @from).abs() }

pub fn Travel.has(self, angle: Int) -> Bool { min(@from, @to) <= angle <= max(@from, @to) }

pub fn Travel.covers(self, axis: Axis) -> Bool {
  claim result == every angle in axis.low..=axis.high { @has(angle) }

  @has(axis.low) and @has(axis.high)
}

pub type Motor = pan | tilt

// What a channel does for its lamp.
pub type Role =
  | coarse(Motor, Travel)
  | fine(Motor, Travel)
  | shutter(closed: u8, open: u8)
  | held(u8)

// `lamp` is a position in the show's list.
pub data Outlet { lamp: Size, role: Role }

pub type Patches {
  pub readonly outlets: Map<Channel, Outlet> = Map(),
  pub readonly lamps: Set<Size> = Set(),  // Those that have any.
}

pub fn Patches.new() -> Patches { Patches {} }

// Gives a channel to a lamp, unless it's taken. Then it returns what already has the channel.
pub fn Patches.add(edit self, channel: Channel, outlet: Outlet) -> Outlet? {
  claim result == (old @outlets).get(channel)
  claim @outlets.get(channel) == (result else outlet)

  // No lamp loses a channel, and none gains one that it didn't ask for.
  claim every other: Channel {
    if other != channel { @outlets.get(other) == (old @outlets).get(other) }
  }

  if @outlets.get(channel) is some(owner) { return owner }
  @outlets[channel] = outlet
  @lamps.add(outlet.lamp)
  none
}
