import ./air { gram }
import ./samples { left_hook, soaked }

fn frosty_room() -> Room { Room(Air.with_humidity(-5 * degree, 800), 20) }

// Runs the room with a log added whenever the stove is down to half of one.
fn Room.tend_for(edit self, minutes: Int) {
  for _ in 0..minutes {
    if @stove.fuel < 500 { @feed_stove() }
    @pass_minute()
  }
}

fn Room.in_air(self) -> Int { @air.sum(bay_air => bay_air.vapour) }

fn Room.item_on(self, hook: Hook) -> Item { @hooks[hook] else panic("the hook is empty") }

// The room with a bay's air changed, so that its rail gives this warmth and humidity.
pub fn with_bay_at(take room: Room, bay: Bay, warmth: Temperature, humidity: Share) -> Room {
  while room.warmth_at(bay) != warmth {
    room.air[Int(bay)].temperature += warmth - room.warmth_at(bay)
  }

  room.air[Int(bay)] = Air.with_humidity(room.air_in(bay).temperature, humidity)
  room.brought_in = room.in_gear() + room.packed + room.in_air() + room.in_puddles() + room.vented
  room
}

fn room_full_of(kind: Kind) -> Room {
  var room = frosty_room()
  for _ in 0..hook_count { room.hang(soaked(kind)) }
  room
}

test "it's warmest over the stove, and coldest by the window" {
  var room = frosty_room()
  room.tend_for(180)
  by_warmth = Bay.all.filter(bay => bay != :hearth).sorted_by(bay => room.air_in(bay).temperature)
  expect by_warmth.first() == :window_low and by_warmth.last() == :over_stove
}

test "water from wet gear ends up under the window and the stone wall" {
  var room = room_full_of(:rain_coat)
  room.tend_for(300)
  expect room.puddles[0] > 100 * gram and room.puddles[4] > 50 * gram
  expect room.puddles[0] > room.puddles[4] > room.puddles[2]
}

test "moisture leaves the warm socks and settles on the cold ones" {
  var room = room_full_of(:thin_socks)
  room.tend_for(240)
  expect room.item_on(left_hook(:over_stove)).wet_percent() < 40
  expect room.item_on(left_hook(:window_low)).wet_percent() > 85
}

test "a walker takes their own gear, wherever it has been moved" {
  var room = frosty_room()
  room.hang(soaked(:wool_socks, owner: 0))
  room.hang(soaked(:rain_coat, owner: 1))
  room.hang(soaked(:wool_coat, owner: 0))
  room.swap(0, 17)
  room.swap(1, 2)
  expect room.take_down(0).map(item => item.kind) == [:wool_coat, :wool_socks]
  expect room.hooks.count(hook => hook is not none) == 1 and room.item_on(2).kind == :rain_coat
  expect room.packed == (160 + 650) * 850
}

test "an open vent trades warmth for drier gear and a drier floor" {
  var shut = room_full_of(:rain_coat), aired = room_full_of(:rain_coat)
  aired.turn_vent(each(Vent.all))
  shut.tend_for(420)
  aired.tend_for(420)
  expect shut.vented == 0 and aired.vented > 300 * gram
  expect aired.in_gear() < shut.in_gear() and aired.in_puddles() < shut.in_puddles()
  expect aired.air_in(:over_stove).temperature < shut.air_in(:over_stove).temperature
}

test "a vent that's opened to warm fog brings water in" {
  var room = Room(Air.with_humidity(13 * degree, 1000), 0)
  before = room.brought_in
  room.turn_vent(:window)
  room.pass_minute()
  expect room.vented == 0 and room.brought_in > before
}

test "a gale on a wide vent carries out 32% of its bay's extra water, in place of 16%" {
  var room = frosty_room()
  vent = each(Vent.all)
  for _ in 0..2 { room.turn_vent(vent) }
  (gale_on, percent) = each((vent, 32), (vent.other(), 16))
  room.set_gust(Gust { vent: gale_on, is_wet: false })
  (extra, brought_in) = (room.air_in(vent.bay).vapour - room.outdoors.vapour, room.brought_in)
  room.pass_minute()
  expect room.vented == extra * percent / 100 and room.brought_in == brought_in
}

test "spray fills a thing's outside, and the rest and an empty hook's half join the puddle" {
  var room = frosty_room(), socks = Item.new(:wool_socks, 1, 900, 5 * degree)
  _ = socks.take_spray(3 * gram)
  expect (socks.surface, socks.core) == (48 * gram, 99 * gram)
  for _ in 0..hook_count - 2 { room.hang(soaked(:rain_coat)) }
  room.hang(socks)
  left = left_hook(:window_low)
  room.swap(left, 16)
  room.swap(left + 1, 17)
  for _ in 0..2 { room.turn_vent(:window) }
  room.set_gust(Gust { vent: :window, is_wet: true })

  before = copy room
  room.let_spray_in()
  expect (room.item_on(left).surface, room.item_on(left).core) == (50 * gram, 99 * gram)
  expect room.item_on(left).spray_taken == socks.spray_taken + 2 * gram
  expect room.item_on(left).settled == 0
  expect room.puddles == [4 * gram, 0, 0, 0, 0] and room.air == before.air
  expect room.brought_in == before.brought_in + 6 * gram
  for hook in 0..hook_count {
    expect hook == left or room.hooks[hook] == before.hooks[hook]
  }
}

test "under the roof vent, each of two things takes its own half, and its column the rest" {
  var room = frosty_room()
  for hook in 0..hook_count {
    room.hang(Item.new(:wool_coat, 0, if hook == 7 { 1000 } else { 0 }, 5 * degree))
  }

  room.turn_vent(:roof)
  room.set_gust(Gust { vent: :roof, is_wet: true })
  room.let_spray_in()
  expect room.item_on(6).surface == 500 and room.puddles == [0, 0, 0, 500, 0]
  expect room.hooks.sum(hook => hook?.spray_taken else 0) == 500
}

test "a shake changes one thing and its bay's air, and no other air, hook or puddle" {
  var room = room_full_of(:wool_coat)
  (hook, before) = (each(0..hook_count), copy room)
  expect room.shake(hook, 0) == 14_450
  expect room.item_on(hook).surface == 144_500 - 14_450

  var expected = copy before
  expected.hooks[hook] = room.hooks[hook]
  expected.air[hook / 2].vapour += 14_450
  expect room == expected
}

test "two wet coats in one bay fill its air, and what won't fit doesn't reach the floor" {
  var room = room_full_of(:wool_coat)
  spare = room.air_in(:door_low).spare()
  expect room.shake(0, 0) == 14_450 and room.shake(1, 0) == spare - 14_450
  expect room.air_in(:door_low).humidity_percent() == 100 and room.in_puddles() == 0
}

type Celsius = Int where -20 <= it <= 15
type Owner = Int where 0 <= it < 3

type Chore =
  | hang(Kind, Owner, Share)
  | swap(Hook, Hook)
  | shake(Hook, u16)
  | take_down(Owner)
  | feed
  | turn(Vent)
  | blow(Gust?)
  | wait(u8)

// Both are proved as well. This looks for a guard that fails, which the proofs leave open.
test "whatever is done, the account balances and no air is overfull" (
  celsius: Celsius,
  humidity: Share,
  chores: List<Chore>,
) {
  var room = Room(Air.with_humidity(celsius * degree, humidity), 100)
  for chore in chores {
    match chore {
      :hang(kind, owner, wetness) => if room.hooks.any(hook => hook is none) {
        room.hang(Item.new(kind, owner, wetness, celsius * degree))
      }
      :swap(a, b) => room.swap(a, b)
      :shake(hook, time) => _ = room.shake(hook, time) catch _ {}
      :take_down(owner) => _ = room.take_down(owner)
      :feed => room.feed_stove() catch _ {}
      :turn(vent) => room.turn_vent(vent)
      :blow(gust) => room.set_gust(gust)
      :wait(minutes) => for _ in 0..Int(minutes) { room.pass_minute() }
    }

    held = room.in_gear() + room.packed + room.in_air() + room.in_puddles()
    expect held + room.vented == room.brought_in
    expect room.air.all(bay_air => bay_air.humidity_percent() <= 100)
  }
}

test "what condenses in a bay drips into the puddle below it, and no other" {
  (bay, below) = each(
    (Bay.window_high, 0),
    (Bay.window_low, 0),
    (Bay.left_high, 1),
    (Bay.left_low, 1),
    (Bay.over_stove, 2),
    (Bay.right_high, 3),
    (Bay.right_low, 3),
    (Bay.door_high, 4),
    (Bay.door_low, 4),
  )

  // The other bays are full and as cold as the night, so they neither drip nor dry the floor.
  var bays = [Air.with_humidity(-5 * degree, 1000); bay_count]
  var puddles: [Milligrams; columns] = [0; columns]
  bays[Int(bay)] = Air.with_humidity(20 * degree, 1000)
  settle(edit bays, edit puddles, -5 * degree)
  expect puddles[below] > 0 and puddles[below] == puddles.sum()
}

test "a puddle dries into the low bay over it" {
  (column, above) = each((0, Bay.window_low), (2, Bay.hearth), (4, Bay.door_low))
  var bays = [Air { temperature: 20 * degree, vapour: 0 }; bay_count]
  var puddles: [Milligrams; columns] = [0; columns]
  puddles[column] = 100 * gram
  settle(edit bays, edit puddles, 5 * degree)
  expect Bay.all.filter(bay => bays[Int(bay)].vapour > 0) == [above]
}

test "hot gear in a room that's full of fog loses no more than the air had room for" {
  var room = Room(Air.with_humidity(14 * degree, 1000), 0)
  for vent in [Vent.roof, Vent.roof, Vent.window, Vent.window] { room.turn_vent(vent) }
  for _ in 0..1500 { room.pass_minute() }
  kind = each(Kind.all)
  for _ in 0..hook_count { room.hang(Item.new(kind, 0, 850, 60 * degree)) }

  (before, spare) = (room.in_gear(), room.air.sum(bay_air => bay_air.spare()))
  room.pass_minute()
  expect spare < 10 * gram and before - room.in_gear() <= spare
}
