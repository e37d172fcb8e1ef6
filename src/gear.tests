import ./evening { at_time }
import ./samples { soaked }

// Hangs a thing in air that's kept at this warmth and humidity.
fn Item.hang_in(edit self, celsius: Int, humidity: Share, minutes: Int) {
  for _ in 0..minutes {
    var beside = Air.with_humidity(celsius * degree, humidity)
    @pass_minute(edit beside, beside.temperature)
  }
}

test "everything dries in a night of warm, dry air, and nothing cracks" {
  var item = soaked(each(Kind.all))
  item.hang_in(28, 400, 720)
  expect item.dryness() is :dry and item.strain == 0
}

test "nothing dries in full air, however hot it is" {
  var item = soaked(each(Kind.all))
  before = item.water()
  for _ in 0..120 {
    var beside = Air.with_humidity(20 * degree, 1000)
    item.pass_minute(edit beside, 60 * degree)
  }

  expect item.water() >= before
}

test "thick things dry outside first" {
  var item = soaked(each(Kind.leather_boots, Kind.wool_coat))
  item.hang_in(28, 300, 200)
  expect dryness_at(item.surface_percent()) is :dry and item.dryness() is not :dry
}

test "thin socks dry before thick ones" {
  var thin = soaked(:thin_socks), thick = soaked(:wool_socks)
  thin.hang_in(25, 500, 200)
  thick.hang_in(25, 500, 200)
  expect thin.dryness() is :dry and thick.dryness() is :wet
}

test "dry socks that hang cold in moist air get damp again" {
  var socks = Item.new(:thin_socks, 0, 50, 10 * degree)
  for _ in 0..120 {
    var beside = Air.with_humidity(22 * degree, 900)
    socks.pass_minute(edit beside, 10 * degree)
  }

  expect socks.dryness() is not :dry and socks.settled > 0
}

test "heat cracks wet leather, and nothing else" {
  var item = soaked(each(Kind.all))
  item.hang_in(50, 200, 150)
  expect item.is_cracked() == item.kind.is_leather
}

test "leather that has dried gently can then stand heat" {
  var boots = soaked(:leather_boots)
  boots.hang_in(28, 400, 500)
  boots.hang_in(45, 200, 120)
  expect not boots.is_cracked()
}

test "dry ends at 15 percent, and damp at 40" {
  expect dryness_at(15) is :dry and dryness_at(16) is :damp
  expect dryness_at(40) is :damp and dryness_at(41) is :wet
}

test "a sodden core gives the air nothing until its water has reached the surface" {
  kind = each(Kind.all)
  core = kind.core_grams * gram
  var item = Item { kind, owner: 0, surface: 0, core, temperature: 25 * degree }
  var beside = Air { temperature: 25 * degree, vapour: 0 }
  item.pass_minute(edit beside, 25 * degree)
  expect beside.vapour == 0 and item.surface > 0 and item.water() == core
  item.pass_minute(edit beside, 25 * degree)
  expect beside.vapour > 0
}

// Nothing wicks at -10°, which leaves no way out for the core's water.
test "a frozen thing dries outside, and keeps all that's inside" {
  var item = Item.new(each(Kind.all), 0, 850, -10 * degree)
  before = item
  item.hang_in(-10, 0, 60)
  expect item.surface < before.surface and item.core == before.core
}

// No water moves here, so the layers stay as far apart as they can be.
fn minutes_to_crack(kind: Kind, celsius: Int) -> Int {
  core = kind.core_grams * gram
  var item = Item { kind, owner: 0, surface: 0, core, temperature: celsius * degree }, minutes = 0
  while not item.is_cracked() {
    item.strain += item.stress()
    minutes += 1
  }

  minutes
}

test "leather that's sodden inside and dry outside cracks after an hour at 40°" {
  kind = each(Kind.leather_boots, Kind.leather_coat)
  expect [31, 40, 50].map(celsius => minutes_to_crack(kind, celsius)) == [600, 60, 30]
}

test "leather can hang all night at 30°, and is strained at 31°" {
  var safe = soaked(each(Kind.leather_boots, Kind.leather_coat)), rushed = copy safe
  safe.hang_in(30, 0, 840)
  rushed.hang_in(31, 0, 840)
  expect safe.strain == 0 and rushed.strain > 0
}

test "a crack outlasts cooling and wetting" {
  var boots = soaked(:leather_boots)
  boots.hang_in(50, 200, 150)
  boots.hang_in(5, 1000, 600)
  expect boots.is_cracked() and boots.strain_percent() == 100 and not boots.is_rushed()
}

test "boots that were saved from cracking, and then dried, can be warmed for the morning" {
  var boots = soaked(:leather_boots)
  while boots.strain_percent() < 50 { boots.hang_in(45, 300, 1) }
  while boots.dryness() is not :dry { boots.hang_in(28, 300, 1) }

  strain = boots.strain
  expect not boots.is_cracked()
  boots.hang_in(70, 50, 180)
  expect not boots.is_cracked() and boots.strain == strain
}

fn holding(kind: Kind, surface: Milligrams, core: Milligrams = 0) -> Item {
  Item { kind, owner: 0, surface, core, temperature: 20 * degree }
}

const mild_air = Air { temperature: 20 * degree, vapour: 20 * gram }

test "a shake at 23:45 throws a tenth of the outside's water, and the next must wait for 00:15" {
  var coat = holding(:wool_coat, 100 * gram, 300 * gram), beside = mild_air
  expect coat.shake(edit beside, at_time(23, 45)) == 10 * gram
  for time in at_time(23, 45)..at_time(0, 15) {
    expect coat.shake(edit beside, time) fails ShakenTooSoon { next_shake: at_time(0, 15) }
  }

  expect (coat.surface, coat.core) == (90 * gram, 300 * gram)
  expect beside == Air { ..mild_air, vapour: 30 * gram }
  expect coat.shake(edit beside, at_time(0, 15)) == 9 * gram
}

test "a shake's tenth is rounded down to a milligram, and however little it is, the thing waits" {
  (surface, thrown) = each((5000, 500), (19, 1), (9, 0), (0, 0))
  var socks = holding(:thin_socks, surface), beside = mild_air
  expect socks.shake(edit beside, 0) == thrown
  expect socks.surface == surface - thrown and beside.vapour == 20 * gram + thrown
  expect socks.shake(edit beside, 29) fails ShakenTooSoon { next_shake: 30 }
}

test "a shake throws no more than the air has room for, and the rest stays on the thing" {
  (spare, thrown) = each((10_001, 10_000), (10_000, 10_000), (9999, 9999), (0, 0))
  vapour = capacity(20 * degree) - spare
  var coat = holding(:wool_coat, 100 * gram), beside = Air { ..mild_air, vapour }
  expect coat.shake(edit beside, 0) == thrown and coat.next_shake == 30
  expect coat.surface == 100 * gram - thrown and beside.vapour == vapour + thrown
}

test "anything can be shaken, and keeps its warmth, its strain and its counts of dew and gale" {
  var item = soaked(each(Kind.all)), beside = mild_air
  item.hang_in(50, 200, 150)
  item.hang_in(5, 1000, 600)
  _ = item.take_spray(10 * gram)
  expect item.is_cracked() == item.kind.is_leather

  before = item
  thrown = item.shake(edit beside, 0)
  expect thrown > 0 and item == Item { ..before, surface: before.surface - thrown, next_shake: 30 }
}
