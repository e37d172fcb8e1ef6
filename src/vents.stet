// The two vents, which trade the room's air for the night's, and so lose heat along with water.
import ./air { Milligrams, Share, gram }
import ./plan { Bay }

pub table Vent | title: Str  | bay: Bay {
  roof         | "roof vent" | :right_high
  window       | "window"    | :window_low
}

pub table Vent.other(self) -> Vent {
  :roof   => :window
  :window => :roof
}

// `exchange` is the share of the bay's air that's replaced in a minute. Spray is the water that a
// wet gale blows in, and `spray_grams` is a minute's.
pub table Opening | exchange: Share | spray_grams: Size {
  shut            | 0               | 0
  ajar            | 25              | 1
  wide            | 160             | 6
}

table Opening.next(self) -> Opening {
  :shut => :ajar
  :ajar => :wide
  :wide => :shut
}

// What a gale is doing in one minute.
pub data Gust { vent: Vent, is_wet: Bool }

pub data Vents { roof: Opening = :shut, window: Opening = :shut }

pub fn Vents.opening(self, vent: Vent) -> Opening {
  match vent {
    :roof => @roof
    :window => @window
  }
}

// Opens a vent a step further, or shuts it if it's wide open.
pub fn Vents.turn(edit self, vent: Vent) {
  match vent {
    :roof => @roof = @roof.next()
    :window => @window = @window.next()
  }
}

pub fn Vents.has_through_draught(self) -> Bool { @roof != :shut and @window != :shut }

pub fn Vents.exchange(self, vent: Vent, gust: Gust?) -> Share {
  claim (result == 0) == if vent is :roof { @roof == :shut } else { @window == :shut }
  claim result
    == @opening(vent).exchange * (if @roof == :shut or @window == :shut { 2 } else { 3 }) / 2
      * if gust?.vent == vent { 2 } else { 1 }

  alone = @opening(vent).exchange
  in_calm = if @has_through_draught() { alone * 3 / 2 } else { alone }
  if gust?.vent == vent { 2 * in_calm } else { in_calm }
}

// The spray that comes in at a vent in a minute of this gust.
pub fn Vents.spray_at(self, vent: Vent, gust: Gust?) -> Milligrams {
  if gust == Gust { vent, is_wet: true } { @opening(vent).spray_grams * gram } else { 0 }
}

test "a vent goes from shut to ajar to wide, and shuts again" {
  var vents = Vents {}
  for expected in [Opening.ajar, Opening.wide, Opening.shut] {
    vents.turn(:window)
    expect vents == Vents { roof: :shut, window: expected }
  }
}

test "a vent draws harder when the other is open too" {
  expect Vents { roof: :ajar }.exchange(:roof, none) == 25
  expect Vents { roof: :ajar, window: :ajar }.exchange(:roof, none) == 37
}

test "a gale doubles the air that its vent moves, through draught included" {
  (vents, by_roof, by_window) = each(
    (Vents { roof: :wide }, 320, 0),
    (Vents { roof: :wide, window: :wide }, 480, 240),
    (Vents { roof: :ajar, window: :ajar }, 74, 37),
    (Vents { window: :wide }, 0, 160),
  )
  gust = Gust { vent: :roof, is_wet: each(false, true) }
  expect vents.exchange(:roof, gust) == by_roof and vents.exchange(:window, gust) == by_window
}
