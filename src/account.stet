// The room's water in whole grams, as the keeper sees it.
import ./air { gram }
import ./room { Room, water_in_air, water_in_gear }

pub data Account { brought_in: Int, gear: Int, air: Int, puddles: Int, vented: Int, packed: Int }

// Rounding every part down would seem to lose a few grams. The air takes on the others' fractions,
// since it's always changing and nobody is judged on it.
pub fn Account.of(room: Room) -> Account {
  claim never panics
  claim result.gear + result.air + result.puddles + result.vented + result.packed
    == result.brought_in
  claim is_rounded_down(result.brought_in, room.brought_in)
  claim is_rounded_down(result.gear, water_in_gear(room.hooks))
  claim is_rounded_down(result.puddles, room.puddles.sum())
  claim is_rounded_down(result.vented, room.vented) and is_rounded_down(result.packed, room.packed)
  claim -1000 < result.air * 1000 - water_in_air(room.air) < 4000

  brought_in = room.brought_in / gram
  gear = room.in_gear() / gram
  puddles = room.in_puddles() / gram
  vented = room.vented / gram
  packed = room.packed / gram
  air = brought_in - gear - puddles - vented - packed
  Account { brought_in, gear, air, puddles, vented, packed }
}

spec fn is_rounded_down(grams: Int, milligrams: Int) -> Bool {
  0 <= milligrams - grams * 1000 < 1000
}

// What has left the room is a record, so its figures can't move against the water or without it.
pub proof fn records_follow_their_own_water(a: Room, b: Room) {
  claim if a.vented <= b.vented { Account.of(a).vented <= Account.of(b).vented }
  claim if a.packed <= b.packed { Account.of(a).packed <= Account.of(b).packed }
}

pub fn Account.line(self) -> Text {
  "Water {@brought_in} g = gear {@gear} + air {@air} + puddles {@puddles} + vented {@vented} + packed {@packed}"
}

test "the line names each part" {
  expect Account { brought_in: 15, gear: 1, air: 2, puddles: 3, vented: 4, packed: 5 }.line()
    == "Water 15 g = gear 1 + air 2 + puddles 3 + vented 4 + packed 5"
}

test "the line fits the screen with kilograms in every part" {
  full = Account {
    brought_in: 9995,
    gear: 1999,
    air: 1999,
    puddles: 1999,
    vented: 1999,
    packed: 1999,
  }

  expect full.line().size <= 80
}
