// Who has lately fed whom. The ants never read this.

const seconds_counted = 60

// How many mounds were founded before this one. A later mound may get the same id, or even the same
// name, but never the same serial.
pub type Serial = distinct Int

pub type Source = tree(Size) | mound(Serial)

// One drop that a worker has put down at home.
pub data Delivery { from: Source, to: Serial, second: Size }

// `second` is the one that's passing. Its deliveries are kept out of `last_minute` until it's over.
pub type Ledger {
  pub readonly second: Size = 0,
  pub readonly this_second: List<Delivery> = [],
  pub readonly last_minute: List<Delivery> = [],
}
  claim every drop in @this_second { drop.second == @second }
  claim every drop in @last_minute { @second - 60 <= drop.second < @second }

pub fn Ledger.new() -> Ledger { Ledger {} }

pub fn Ledger.record(edit self, from: Source, to: Serial) {
  @this_second.push(Delivery { from, to, second: @second })
}

pub fn Ledger.close_second(edit self) {
  @second += 1
  oldest = @second - seconds_counted
  @last_minute = (@last_minute + @this_second).filter(drop => drop.second >= oldest)
  @this_second.clear()
}
