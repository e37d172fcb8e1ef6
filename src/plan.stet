// The room seen from the side: two racks, each five bays long, with the stove in the middle of the
// lower one. The window is on the left, and the door is in the stone wall on the right.
import ./air { Share }

pub const columns = 5
pub const bay_count = 10
pub const hook_count = 18

pub type Column = Int where 0 <= it < columns
pub type Hook = Int where 0 <= it < hook_count

// `leak` is how far the bay's air moves toward the outdoor temperature in a minute, and `heating`
// how far toward the stove's. Its coldest surface is `chill` of the way to outdoors. Gear that
// hangs there is moved `stove_heat` of the way to the stove's temperature, and `wall_cold` to
// outdoors.
//
// The bays are in the order that walkers fill them, from the door. The stove's has no hooks.
pub table Bay | title: Str | column: Column | is_high: Bool | leak: Share | heating: Share
    | chill: Share | stove_heat: Share | wall_cold: Share {
  door_low    | "by the door"     | 4 | false | 16 | 0  | 400 | 0  | 200
  door_high   | "over the door"   | 4 | true  | 14 | 0  | 350 | 0  | 100
  right_low   | "by the stove"    | 3 | false | 6  | 2  | 150 | 70 | 0
  right_high  | "under the vent"  | 3 | true  | 8  | 2  | 150 | 15 | 0
  over_stove  | "over the stove"  | 2 | true  | 8  | 12 | 100 | 70 | 0
  left_low    | "by the stove"    | 1 | false | 6  | 2  | 150 | 70 | 0
  left_high   | "in the rafters"  | 1 | true  | 8  | 2  | 150 | 15 | 0
  window_low  | "by the window"   | 0 | false | 18 | 0  | 550 | 0  | 350
  window_high | "over the window" | 0 | true  | 14 | 0  | 450 | 0  | 120
  hearth      | "on the hearth"   | 2 | false | 6  | 22 | 0   | 0  | 0
}

// Each bay has two hooks.
pub fn bay_of(hook: Hook) -> Bay { Bay.all[hook / 2] }

pub fn hooks_in(bay: Bay) -> [Hook; 2] {
  require bay != :hearth

  [2 * Int(bay), 2 * Int(bay) + 1]
}

pub fn bay_at(column: Column, is_high: Bool) -> Bay {
  Bay.all.first_where(bay => bay.column == column and bay.is_high == is_high)
    else panic("the plan has a bay at every column and height")
}

test "every bay is where the plan says" {
  bay = each(Bay.all)
  expect bay_at(bay.column, bay.is_high) == bay
}

test "nothing hangs on the stove" { expect bay_of(each(0..hook_count)) != :hearth }
