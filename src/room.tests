import ./air { gram }
import ./gear { Kind }

fn frosty_room() -> Room { Room(Air.with_humidity(-5 * degree, 800), 20) }

fn soaked(kind: Kind, owner: Size = 0) -> Item { Item.new(kind, owner, 850, 5 * degree) }

// Runs the room with a log added whenever the stove is down to half of one.
fn Room.tend_for(edit self, minutes: Int) {
  for _ in 0..minutes {
    if @stove.fuel < 500 { @feed_stove() }
    @pass_minute()
  }
}

fn Room.item_on(self, hook: Hook) -> Item { @hooks[hook] else panic("the hook is empty") }

fn room_full_of(kind: Kind) -> Room {
  var room = frosty_room()
  for _ in 0..hook_count { room.hang(soaked(kind)) }
  room
}

test "it's warmest over the stove, and coldest by the window" {
  var room = frosty_room()
  room.tend_for(180)
  by_warmth = Bay.all.filter(bay => bay != :hearth).sorted_by(bay => room.air_in(bay).temperature)
  expect by_warmth.first() == :window_low and by_warmth.last() == :over_stove
}

test "water from wet gear ends up under the window and the stone wall" {
  var room = room_full_of(:rain_coat)
  room.tend_for(300)
  expect room.puddles[0] > 100 * gram and room.puddles[4] > 50 * gram
  expect room.puddles[0] > room.puddles[4] > room.puddles[2]
}

test "moisture leaves the warm socks and settles on the cold ones" {
  var room = room_full_of(:thin_socks)
  room.tend_for(180)
  expect room.item_on(2 * Int(Bay.over_stove)).wet_percent() < 40
  expect room.item_on(2 * Int(Bay.window_low)).wet_percent() > 85
}

test "a walker takes their own gear, wherever it has been moved" {
  var room = frosty_room()
  room.hang(soaked(:wool_socks, owner: 0))
  room.hang(soaked(:rain_coat, owner: 1))
  room.hang(soaked(:wool_coat, owner: 0))
  room.swap(0, 17)
  room.swap(1, 2)
  expect room.take_down(0).map(item => item.kind) == [:wool_coat, :wool_socks]
  expect room.hooks.count(hook => hook is not none) == 1 and room.item_on(2).kind == :rain_coat
  expect room.worn_away == (160 + 650) * 850
}
