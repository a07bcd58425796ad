// Colors here are as they look, and not amounts of light, until the picture is finished. Mixed as
// light, a net of threads that are thinner than a pixel would look nearly as white as cloth.
import shading { Rgb, rgb }
import ../rules/bobbin { Yarn }

pub const velvet = rgb(0.075, 0.115, 0.215)
pub const brass = rgb(0.96, 0.72, 0.3)
pub const chalk = rgb(0.62, 0.74, 0.92)
pub const walnut = rgb(0.42, 0.24, 0.14)
pub const boxwood = rgb(0.86, 0.62, 0.34)

pub table yarn_color(yarn: Yarn) -> Rgb {
  :linen   => rgb(0.98, 0.95, 0.87)
  :madder  => rgb(0.98, 0.25, 0.3)
  :saffron => rgb(1, 0.7, 0.14)
  :woad    => rgb(0.25, 0.66, 1)
  :fern    => rgb(0.3, 0.85, 0.5)
}

pub fn as_light(color: Rgb) -> Rgb { color.map(channel => max(channel, 0.0001).pow(2.2)) }
