// The temperatures that the rules work in. They're all whole numbers, so that no verdict depends on
// how a float was rounded.

pub const coldest = -20
pub const mildest = 15
pub const min_supply = 30
pub const max_supply = 120

// An outdoor temperature at which a curve is checked, in °C.
pub type Outdoor = Int where coldest <= it <= mildest

pub const outdoors: List<Outdoor> = List.filled_by(mildest - coldest + 1, i => coldest + i)

// A temperature at which the plant can send water, in °C.
pub type Supply = Int where min_supply <= it <= max_supply

pub const max_margin = 10

// How many degrees the water is taken to cool on its way from the plant to any building.
pub type Margin = Int where 0 <= it <= max_margin

// A temperature that was solved for, in hundredths of a degree, so 2150 is 21.5 °C.
pub type Hundredths = Int where coldest * 100 <= it <= max_supply * 100

// No building that can be entered needs water this hot. The worst needs about 432,000 °C.
pub const beyond_any_need = 500_000 * 100

// The same hundredths, for a supply that a building would need, even if no plant could send it.
pub type Needed = Int where coldest * 100 <= it <= beyond_any_need

pub fn nearest_supply(degrees: Int) -> Supply { degrees.clamp(min_supply, max_supply) }

// The water that reaches a building when the plant sends `supply`.
pub fn arriving(supply: Supply, margin: Margin) -> Hundredths { (supply - margin) * 100 }
