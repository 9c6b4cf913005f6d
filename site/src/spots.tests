// Places in the picture for the tests to press, in the units of its viewBox. They're written out by
// hand, so that a slip in picture/layout.stet doesn't move them too.
import ./rules/avenue { Building }

pub type Spot = (F64, F64)

pub fn over(building: Building, y: F64) -> Spot { (160.0 + 60.0 * F64(Int(building)), y) }
pub fn shifted(spot: Spot, right: F64, down: F64) -> Spot { (spot.0 + right, spot.1 + down) }

pub fn name_over(building: Building) -> Spot { over(building, 172.0) }
pub fn top_of(building: Building) -> Spot { over(building, 230.0) }

// This is where a floating diver's ornament hangs.
pub fn hook_over(building: Building) -> Spot { over(building, 305.0) }

// This is below anything that floats alone, and above anything on the street.
pub fn water_over(building: Building) -> Spot { over(building, 400.0) }

pub const open_water = water_over(:town_hall)
pub const right_of_bottle: Spot = (580.0, 230.0)
pub const above_bottle: Spot = (460.0, 20.0)

// The divers float here until they're moved.
pub const pip = top_of(:inn)
pub const mabel = top_of(:post_office)
pub const otto = top_of(:town_hall)
pub const juno = top_of(:belfry)
pub const bruno = top_of(:bakery)

// A full squeeze leaves these on the street. Bruno and his bell stay there after the first dive.
pub const sunken_pip = over(:inn, 740.0)
pub const sunken_bruno = over(:bakery, 690.0)
pub const brunos_bell = over(:bakery, 765.0)

// The first dive brings these to the top.
pub const mabels_cat = hook_over(:post_office)
pub const ottos_lantern = hook_over(:town_hall)
