// A scheme's overall tone: its ground colors, mixed as light in proportion to their areas.
import colors { Color, linear_to_srgb, srgb_to_linear }
import ./coverage { Covering, total_area }
import ./library { Library }

// `reflectance` is the percentage of light that the mix would reflect.
pub data Tone { color: Color, reflectance: F64 }

// It's none until every surface in view has a material.
pub fn tone_of(library: Library, coverings: [Covering]) -> Tone? {
  if coverings.is_empty() { return none }

  var red = 0.0, green = 0.0, blue = 0.0
  for covering in coverings {
    :material(code) = covering.finish else return none
    color = (try library.get(code)).look.color
    share = F64(covering.area) / F64(total_area(coverings))
    red += share * light_of(color.red())
    green += share * light_of(color.green())
    blue += share * light_of(color.blue())
  }

  Tone {
    color: colors.rgb(channel_of(red), channel_of(green), channel_of(blue)),
    reflectance: 21.26 * red + 71.52 * green + 7.22 * blue,
  }
}

fn light_of(channel: u8) -> F64 { srgb_to_linear(F64(channel) / 255.0) }

fn channel_of(light: F64) -> u8 {
  u8((255.0 * linear_to_srgb(light)).round().to_int_clamped(0, 255))
}
