// The pictures of gear.
import extra/tui { Frame, Style }
import ./gear { Item, Kind, Shape }
import ./styles { Rgb, alarm, blend, color, ink, water }

// Leather is brown, so that it can be told at a glance. Nothing is blue once it's dry.
table dry_color(kind: Kind) -> Rgb {
  :thin_socks                     => (240, 235, 220)
  :wool_socks                     => (235, 110, 110)
  :canvas_boots                   => (175, 190, 120)
  :leather_boots or :leather_coat => (200, 125, 55)
  :rain_coat                      => (245, 210, 60)
  :wool_coat                      => (120, 185, 110)
}

pub const sprite_width = 6

// An `o` is a cell of the core.
table outline(shape: Shape) -> [Str; 3] {
  :socks => ["█  █  ", "o  o  ", "▀▀ ▀▀ "]
  :boots => ["███   ", "█oo█▄▄", "▀▀ ▀▀▀"]
  :coat  => ["▄█▄▄█▄", "▌█oo█▐", " █oo█ "]
}

// Each layer is as blue as it's wet. The surface keeps a little of its own colour.
pub fn draw_item(edit frame: Frame, left: Int, top: Int, item: Item, background: Rgb) {
  own = dry_color(item.kind)
  surface = ink(blend(own, water, item.surface_percent() * 2 / 3), background)
  core = ink(blend(own, water, item.core_percent() * 3 / 2), background)
  for row, line in outline(item.kind.shape) {
    for column, cell in line.char_list() {
      match cell {
        ' ' => {}
        'o' if item.is_cracked() => frame.put(left + column, top + row, "╳", Style {
          ..surface,
          color: color(alarm),
          bold: true,
        })
        'o' => frame.put(left + column, top + row, "█", core)
        else => frame.put(left + column, top + row, "{cell}", surface)
      }
    }
  }
}

// Two columns for how wet a thing is, or a tick once it's dry through.
pub fn wetness_mark(item: Item) -> Text {
  if item.dryness() is :dry { " ✓" } else { "{min(item.wet_percent(), 99)}".pad_start(2) }
}

// One column for the state of its leather.
pub fn leather_mark(item: Item) -> Str {
  if item.is_cracked() { "╳" } else if item.is_rushed() { "!" } else { " " }
}

test "a thing is drawn bluer when it's wetter" {
  var dry = Frame.new((6, 3)), wet = Frame.new((6, 3))
  draw_item(edit dry, 0, 0, Item.new(:rain_coat, 0, 0, 0), (0, 0, 0))
  draw_item(edit wet, 0, 0, Item.new(:rain_coat, 0, 900, 0), (0, 0, 0))
  expect dry.text() == wet.text() and dry.text().contains("▌████▐")
  expect not dry.runs()[1].any(run => run.style.color == color(water))
  expect wet.runs()[1].any(run => run.style.color == color(water))
}

test "the wetness mark is always two columns" {
  expect [0, 159, 160, 1000].map(share => wetness_mark(Item.new(:wool_coat, 0, share, 0)))
    == [" ✓", " ✓", "16", "99"]
}
