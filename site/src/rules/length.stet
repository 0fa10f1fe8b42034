// Each unit of length is a type of its own, so that one can't be taken for another. A spec function
// adds up nanometers as a plain Int, since only that has no limit in a proof.

// Trips are added up in these, so that rounding doesn't decide between two totals.
pub type Nanometers = distinct Int

// A pot's place is only known to one of these.
pub type Meters = distinct Int

// A length as the page shows it.
pub type Kilometers = distinct Int

pub const nanometers_per_meter = 1_000_000_000
pub const meters_per_km = 1000

// It's rounded down.
pub fn Nanometers.in_meters(self) -> Meters { Meters(Int(self) / nanometers_per_meter) }

// A length in any unit can be rounded to the nearest kilometer. A half goes up.
pub trait Length { whole_km(self) -> Kilometers }

pub Nanometers is Length {
  fn whole_km(self) -> Kilometers { @in_meters().whole_km() }
}

pub Meters is Length {
  fn whole_km(self) -> Kilometers { Kilometers((Int(self) + meters_per_km / 2) / meters_per_km) }
}

pub Kilometers is Length {
  fn whole_km(self) -> Kilometers { self }
}

// Both are rounded first, so that the figures on the page add up.
pub fn Nanometers.km_more_than(self, other: Nanometers) -> Kilometers {
  @whole_km() - other.whole_km()
}

expect [Meters(499), Meters(500)].map(length => length.whole_km()) == [0, 1]
expect [Nanometers(499_999_999_999), Nanometers(500_000_000_000)].map(it => it.whole_km()) == [0, 1]
expect Nanometers(1_500_000_000_000).km_more_than(1_400_000_000_000) == 1
