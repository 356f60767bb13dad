// A test can read only the canvas's pixels, so this works out from the style sheet how the words
// that lie over it would look at worst, with pure white behind them.
import shading { Rgb, srgb }

const style_sheet: [u8] = embed "../style.css"

// A property's color and opacity, in the first rule for just this selector.
fn color_of(selector: Str, property: Str) -> (u32, F32)? {
  rule = try style_sheet.utf8_lossy().lines().first_where(line => line.starts_with("{selector} \{"))
  hex = (try rule.cut_text(" {property}: #").1).cut(';').0
  digits = try (if hex.size == 6 { "{hex}ff" } else { "{hex}" }).parse_digits(16)
  (u32(digits >> 8), F32(digits & 255) / 255)
}

// Browsers blend the written numbers, and not amounts of light.
fn over_white(color: u32, opacity: F32) -> u32 {
  var blended: u32 = 0
  for shift in [16, 8, 0] {
    channel = shading.mix(255, F32((color >> shift) & 255), opacity)
    blended = (blended << 8) | u32(channel.round().to_int_clamped(0, 255))
  }

  blended
}

fn brightness(color: Rgb) -> F32 { 0.2126 * color.r + 0.7152 * color.g + 0.0722 * color.b }

// This is WCAG's ratio, for which 7 is its higher standard.
fn worst_contrast(selector: Str) -> F32 {
  (ink, _) = color_of(selector, "color") else panic("{selector} has no color")
  (backing, opacity) = color_of(selector, "background") else (0, 0)
  (brightness(srgb(ink)) + 0.05) / (brightness(srgb(over_white(backing, opacity))) + 0.05)
}

test "the totals, the legend and the status line can be read over any tree or track" {
  expect [".totals", ".legend", ".controls > p"].filter(words => worst_contrast(words) < 7) == []
}
