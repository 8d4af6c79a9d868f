// Draws a desk globe on its stand, reading every point of it from the compressed map.
// Lengths are in radii of the globe, from its centre, with y up and z toward the viewer.

import math { pi, tau }
import parallel
import shading { Rgb, Vec2, Vec3, black, exp, gray, saturate, smoothstep, srgb, vec2, vec3 }
import tiletex { Image, Side, Texture }
import ./planet { to_colour, to_light }

const tilt = F32(0.41)
const lamp = vec3(-0.5, 0.55, 0.67).normalize_or_zero()
const highlight = (lamp + vec3(0, 0, 1)).normalize_or_zero()
const brass = srgb(0xc79a45)
const walnut = srgb(0x6b4128)

// Each pixel is the mean of these points within it, which smooths the edges and the map's detail.
const subsamples = [vec2(0.375, 0.125), vec2(0.875, 0.375), vec2(0.625, 0.875), vec2(0.125, 0.625)]

// Draws a square picture of the globe after so many turns to the east.
pub fn render(map: Texture, side: Side, turns: F64) -> Image {
  pixel_size = 2.9 / F32(side)
  sample_size = pixel_size / F32(subsamples.size).sqrt()  // A whole pixel's would blur it twice.
  pixels = parallel.filled_by(side * side, at => {
    var light = black
    for offset in subsamples {
      place = (vec2(F32(at % side), F32(at / side)) + offset) * pixel_size
      light = light + light_at(map, vec2(place.x - 1.45, 1.25 - place.y), sample_size, turns)
    }

    to_colour(light * (1 / F32(subsamples.size)))
  })

  Image { width: side, height: side, pixels }
}

fn light_at(map: Texture, point: Vec2, sample_size: F32, turns: F64) -> Rgb {
  globe(map, point, sample_size, turns) else frame(point) else stand(point) else room(point)
}

fn globe(map: Texture, point: Vec2, sample_size: F32, turns: F64) -> Rgb? {
  normal = try bulge(point)
  upright = untilted(point)
  u = F64(upright.x.atan2(normal.z)) / tau - turns
  v = F64(vec2(upright.x, normal.z).length().atan2(upright.y)) / pi

  // Towards the rim the surface slopes away, so a sample spans more of it.
  footprint = F64(sample_size / normal.z) * F64(map.width) / tau
  lit(to_light(map.trilinear(u, v, footprint)), normal, 0.16)
}

// The half ring that holds the globe, and the pin through its poles.
fn frame(point: Vec2) -> Rgb? {
  upright = untilted(point)
  radius = point.length()
  ring = if upright.x > -0.07 { bulge(point * ((radius - 1.11) / 0.04 / radius)) } else { none }
  pin = if radius < 1.21 { bulge(vec2(upright.x / 0.02, 0)) } else { none }
  lit(brass, try (ring else pin), 0.7)
}

fn stand(point: Vec2) -> Rgb? {
  if -1.38 < point.y < -1.12 {
    radius = 0.04 + 0.09 * smoothstep(-1.22, -1.42, point.y)
    if bulge(vec2(point.x / radius, 0)) is some(normal) { return lit(brass, normal, 0.7) }
  }

  // The base is a dome, whose front edge is seen from a little above.
  height = point.y + 1.5
  normal = try bulge(vec2(point.x / 0.56, height / (if height > 0 { 0.14 } else { 0.05 })))
  lit(walnut, normal, 0.15)
}

fn room(point: Vec2) -> Rgb {
  wall = srgb(0x141a22).mix(srgb(0x3d4a58), exp(-(point - vec2(-0.6, 0.5)).length_squared() * 0.6))
  shadow = exp(-vec2((point.x - 0.25) / 0.9, (point.y + 1.5) / 0.11).length_squared())
  desk = srgb(0x7d6248) * (1 - 0.85 * shadow)
  wall.mix(desk, smoothstep(-1.29, -1.31, point.y))
}

// Turns a point so that the globe's axis is straight up.
fn untilted(point: Vec2) -> Vec2 {
  vec2(point.x * tilt.cos() - point.y * tilt.sin(), point.x * tilt.sin() + point.y * tilt.cos())
}

// The normal of a unit sphere where it's seen at this point, or none if the point misses it.
fn bulge(point: Vec2) -> Vec3? {
  if point.length_squared() >= 1 { return none }
  vec3(point.x, point.y, (1 - point.length_squared()).sqrt())
}

fn lit(surface: Rgb, normal: Vec3, gloss: F32) -> Rgb {
  surface * (0.12 + saturate(normal.dot(lamp)))
    + gray(gloss * saturate(normal.dot(highlight)).powi(60))
}
