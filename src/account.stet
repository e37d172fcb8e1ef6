// The room's water in whole grams, as the keeper sees it.
import ./air { gram }
import ./room { Room }

pub data Account { brought_in: Int, gear: Int, air: Int, puddles: Int, vented: Int, packed: Int }

// Rounding each part alone would seem to lose a few grams. So each takes on the fraction of a gram
// that the one before it left over.
pub fn Account.of(room: Room) -> Account {
  claim result.gear + result.air + result.puddles + result.vented + result.packed
    == result.brought_in
  claim is_within_a_gram(result.brought_in, room.brought_in)
  claim is_within_a_gram(result.gear, room.in_gear())
    and is_within_a_gram(result.air, room.in_air())
  claim is_within_a_gram(result.puddles, room.in_puddles())
  claim is_within_a_gram(result.vented, room.vented)
    and is_within_a_gram(result.packed, room.packed)

  var left_over = 0
  puddles = whole_grams(room.in_puddles(), edit left_over)
  packed = whole_grams(room.packed, edit left_over)
  vented = whole_grams(room.vented, edit left_over)
  gear = whole_grams(room.in_gear(), edit left_over)
  air = whole_grams(room.in_air(), edit left_over)
  Account { brought_in: room.brought_in / gram, gear, air, puddles, vented, packed }
}

fn whole_grams(milligrams: Int, edit left_over: Int) -> Int {
  total = milligrams + left_over
  left_over = total % gram
  total / gram
}

spec fn is_within_a_gram(grams: Int, milligrams: Int) -> Bool {
  -1000 < grams * 1000 - milligrams < 1000
}

// What has left the room is a record, so its figures can't move against the water or without it.
pub proof fn records_follow_their_own_water(a: Room, b: Room) {
  claim if a.vented <= b.vented { Account.of(a).vented <= Account.of(b).vented }
  claim if a.packed <= b.packed { Account.of(a).packed <= Account.of(b).packed }
}

pub fn Account.line(self) -> Text {
  "Water {@brought_in} g = gear {@gear} + air {@air} + puddles {@puddles} + vented {@vented} + packed {@packed}"
}

test "the line names each part" {
  expect Account { brought_in: 15, gear: 1, air: 2, puddles: 3, vented: 4, packed: 5 }.line()
    == "Water 15 g = gear 1 + air 2 + puddles 3 + vented 4 + packed 5"
}

test "the line fits the screen with kilograms in every part" {
  full = Account {
    brought_in: 9995,
    gear: 1999,
    air: 1999,
    puddles: 1999,
    vented: 1999,
    packed: 1999,
  }

  expect full.line().size <= 80
}
