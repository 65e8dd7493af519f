// Who has lately fed whom. The ants never read this.

const seconds_counted = 60

// How many mounds were founded before this one. A later mound may get the same id, or even the same
// name, but never the same serial.
pub type Serial = distinct Int where it >= 0

pub type Source = tree(Size) | mound(Serial)

// One drop that a worker has put down at home.
pub data Delivery { from: Source, to: Serial, second: Size }

// `second` is the one that's passing. Its deliveries are kept out of `last_minute` until it's over.
pub type Ledger {
  pub readonly second: Size = 0,
  pub readonly this_second: List<Delivery> = [],
  pub readonly last_minute: List<Delivery> = [],
}
  claim every drop in @this_second { drop.second == @second }
  claim every drop in @last_minute { @second - 60 <= drop.second < @second }

pub fn Ledger.new() -> Ledger { Ledger {} }

pub fn Ledger.record(edit self, from: Source, to: Serial) {
  @this_second.push(Delivery { from, to, second: @second })
}

// Whether a second has ended, which lets in its deliveries and lets out those of a minute ago.
pub spec fn Ledger.is_a_second_after(self, before: Ledger) -> Bool {
  @second == before.second + 1
    and @this_second.is_empty()
    and @last_minute
      == before.last_minute.filter(drop => drop.second != before.second - 60) + before.this_second
}

pub fn Ledger.close_second(edit self) {
  claim @is_a_second_after(old self)

  @second += 1
  oldest = @second - seconds_counted
  @last_minute.retain(drop => drop.second >= oldest)
  @last_minute.append(replace(edit @this_second, []))
}
