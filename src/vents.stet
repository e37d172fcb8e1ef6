// The two vents, which trade the room's air for the night's, and so lose heat along with water.
import ./air { Share }
import ./plan { Bay }

pub table Vent | title: Str  | bay: Bay {
  roof         | "roof vent" | :right_high
  window       | "window"    | :window_low
}

pub table Vent.other(self) -> Vent {
  :roof   => :window
  :window => :roof
}

// `exchange` is the share of the bay's air that's replaced in a minute.
pub table Opening | exchange: Share {
  shut            | 0
  ajar            | 25
  wide            | 160
}

table Opening.next(self) -> Opening {
  :shut => :ajar
  :ajar => :wide
  :wide => :shut
}

pub data Vents { roof: Opening = :shut, window: Opening = :shut }

pub fn Vents.opening(self, vent: Vent) -> Opening {
  match vent {
    :roof => @roof
    :window => @window
  }
}

// Opens a vent a step further, or shuts it if it's wide open.
pub fn Vents.turn(edit self, vent: Vent) {
  match vent {
    :roof => @roof = @roof.next()
    :window => @window = @window.next()
  }
}

pub fn Vents.has_through_draught(self) -> Bool { @roof != :shut and @window != :shut }

pub fn Vents.exchange(self, vent: Vent) -> Share {
  claim (result == 0) == if vent is :roof { @roof == :shut } else { @window == :shut }
  claim result
    == @opening(vent).exchange * (if @roof == :shut or @window == :shut { 2 } else { 3 }) / 2

  alone = @opening(vent).exchange
  if @has_through_draught() { alone * 3 / 2 } else { alone }
}

test "a vent goes from shut to ajar to wide, and shuts again" {
  var vents = Vents {}
  for expected in [Opening.ajar, Opening.wide, Opening.shut] {
    vents.turn(:window)
    expect vents == Vents { roof: :shut, window: expected }
  }
}

test "a vent draws harder when the other is open too" {
  expect Vents { roof: :ajar }.exchange(:roof) == 25
  expect Vents { roof: :ajar, window: :ajar }.exchange(:roof) == 37
}
