// The trip takes a whole day, so the light shows how much road is left.
import ./drawing { lerp }

// A color, as 0xRRGGBB.
pub type Color = u32

pub data Light { sky: Color, horizon: Color, sun: Color, cloud: Color, rock: Color, sand: Color }

table Hour  | sky: Color | horizon: Color | sun: Color | cloud: Color | rock: Color | sand: Color {
  sunrise   | 0x5fa9c9   | 0xffdcae       | 0xfff4cf   | 0xfff1e0     | 0xc9735a    | 0xe9b878
  morning   | 0x3fa5cf   | 0xd8f0e6       | 0xfffbe6   | 0xffffff     | 0xcb6f4b    | 0xefc47f
  noon      | 0x2f97cf   | 0xcdeef0       | 0xffffff   | 0xffffff     | 0xc8693f    | 0xf2c981
  afternoon | 0x4c98bd   | 0xf9e6b4       | 0xfff6d0   | 0xfff3dc     | 0xc25f38    | 0xedb86c
  evening   | 0x6274ad   | 0xffc078       | 0xffeab0   | 0xffd2b0     | 0xa04a3e    | 0xdc9a5a
  sunset    | 0x3b3572   | 0xff8f5a       | 0xffd98a   | 0x9c5580     | 0x5e3055    | 0xa8654f
}

// `day` runs from 0 at the start of the road to 1 at its end.
pub fn light_at(day: F64) -> Light {
  hours = day.clamp(0.0, 1.0) * F64(Hour.all.size - 1)
  index = hours.floor().to_int_clamped(0, Hour.all.size - 2)
  (from, to, amount) = (Hour.all[index], Hour.all[index + 1], hours - F64(index))
  Light {
    sky: mix(from.sky, to.sky, amount),
    horizon: mix(from.horizon, to.horizon, amount),
    sun: mix(from.sun, to.sun, amount),
    cloud: mix(from.cloud, to.cloud, amount),
    rock: mix(from.rock, to.rock, amount),
    sand: mix(from.sand, to.sand, amount),
  }
}

pub fn mix(from: Color, to: Color, amount: F64) -> Color {
  var mixed: Color = 0
  for shift in [16, 8, 0] {
    channel = lerp(F64((from >> shift) & 0xff), F64((to >> shift) & 0xff), amount)
    mixed |= u32(channel.round().to_int_clamped(0, 255)) << shift
  }

  mixed
}

pub fn css(color: Color, opacity: F64 = 1.0) -> Text {
  "rgb({color >> 16} {(color >> 8) & 0xff} {color & 0xff} / {opacity.to_fixed(3)})"
}

expect mix(0x000010, 0xff8030, 0.5) == 0x804020
expect light_at(0.0).sky == Hour.sunrise.sky and light_at(1.0).sky == Hour.sunset.sky
