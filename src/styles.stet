// Mixing colours, and the colours and styles that several parts of the screen share.
import extra/tui { Color, Style }

pub type Rgb = (u8, u8, u8)

pub fn color(rgb: Rgb) -> Color { :rgb(rgb.0, rgb.1, rgb.2) }

// The colour that's `percent` of the way from one to the other, stopping at either end.
pub fn blend(from: Rgb, to: Rgb, percent: Int) -> Rgb {
  part = percent.clamp(0, 100)
  (between(from.0, to.0, part), between(from.1, to.1, part), between(from.2, to.2, part))
}

fn between(from: Int, to: Int, percent: Int) -> u8 { u8(from + (to - from) * percent / 100) }

pub fn ink(foreground: Rgb, background: Rgb) -> Style {
  Style { color: color(foreground), background: color(background) }
}

pub const water: Rgb = (50, 115, 235)
pub const alarm: Rgb = (255, 95, 80)

pub const faint = Style { dim: true }
