// Invents a planet, drawn as a desk globe's map would be: tinted by climate, with shaded relief and
// a printed grid. The noise is taken in three dimensions, so the map has no seam or pinched poles.

import math { pi, tau }
import shading { Rgb, Vec3, fract, mix, random, saturate, smoothstep, srgb, vec3 }
import tiletex { Colour }

const deep_sea = srgb(0x14407a)
const shallows = srgb(0x58b4cf)
const beach = srgb(0xe6d9a8)
const desert = srgb(0xd9b26a)
const grass = srgb(0x86a84f)
const forest = srgb(0x2f6e3c)
const rock = srgb(0x8a6f56)
const ice = srgb(0xf2f6fa)
const ink = srgb(0x10243d)

// The map's colour at a point, where u and v go from 0 to 1.
pub fn colour_at(seed: u16, u: F64, v: F64) -> Colour {
  longitude = F32(u * tau)
  from_pole = F32(v * pi)
  point =
    vec3(from_pole.sin() * longitude.sin(), from_pole.cos(), from_pole.sin() * longitude.cos())
  to_colour(terrain(seed, point).mix(ink, 0.45 * grid(F32(u), F32(v), from_pole.sin())))
}

fn terrain(seed: u16, point: Vec3) -> Rgb {
  height = elevation(seed, point)
  rain = rough_noise(Int(seed) + 0x10000, point * 2.6, 5)
  surface = if height < 0 {
    shallows.mix(deep_sea, saturate(-height * 7).sqrt())
  } else {
    slope = height - elevation(seed, point + vec3(-0.002, 0.003, 0))
    land(height, rain + 0.15 * point.y.abs()) * (1 + slope * (14 + 260 * height)).clamp(0.45, 1.4)
  }

  cold = point.y.abs() + 0.25 * (rain - 0.5) + 0.3 * height
  surface.mix(ice, 0.92 * smoothstep(0.92, 0.935, cold))
}

fn land(height: F32, rain: F32) -> Rgb {
  plains = desert.mix(grass, smoothstep(0.42, 0.52, rain)).mix(forest, smoothstep(0.52, 0.64, rain))
  beach
    .mix(plains, smoothstep(0, 0.008, height))
    .mix(rock, smoothstep(0.07, 0.15, height))
    .mix(ice, smoothstep(0.19, 0.22, height))
}

// Sea level is 0.
fn elevation(seed: u16, point: Vec3) -> F32 { rough_noise(seed, point * 1.9, 8) - 0.52 }

// How much ink a point gets from the lines that are printed every 15 degrees.
fn grid(u: F32, v: F32, parallel_radius: F32) -> F32 {
  to_meridian = (fract(u * 24 + 0.5) - 0.5).abs() * parallel_radius
  to_parallel = (fract(v * 12 + 0.5) - 0.5).abs()
  smoothstep(0.016, 0.006, min(to_meridian, to_parallel))
}

// Adds layers of noise, each about twice as fine as the last. The result is between 0 and 1.
fn rough_noise(seed: Int, point: Vec3, layers: Int) -> F32 {
  var total = F32(0), weights = F32(0), weight = F32(1), at = point
  for layer in 0..layers {
    // Turning each layer hides the lattice that the noise is built on.
    at = vec3(0.8 * at.y + 0.6 * at.z + 0.3, 0.8 * at.z - 0.6 * at.y + 0.7, at.x + 0.1)
    total += weight * noise(seed * 16 + layer, at)
    weights += weight
    weight *= 0.55
    at = at * 2.03
  }

  total / weights
}

// Eases between random values at the corners of a lattice of unit cubes.
fn noise(seed: Int, point: Vec3) -> F32 {
  eased = point.map(part => smoothstep(0, 1, fract(part)))
  var corner = 0
  for part in [point.z, point.y, point.x] { corner = corner * 4096 + part.floor().to_int_clamped() }

  // `random` ignores the high bits of its argument, so the seed is scattered over the low ones.
  corner += seed * 2_654_435_761
  mix(face_noise(corner, eased), face_noise(corner + 4096 * 4096, eased), eased.z)
}

fn face_noise(corner: Int, eased: Vec3) -> F32 {
  near = mix(random(corner), random(corner + 1), eased.x)
  far = mix(random(corner + 4096), random(corner + 4097), eased.x)
  mix(near, far, eased.y)
}

// Turns linear light into the sRGB bytes that a map or a picture holds.
pub fn to_colour(light: Rgb) -> Colour {
  [red, green, blue, _] = light.opaque().to_packed().le_bytes()
  Colour(red, green, blue)
}

pub fn to_light(colour: Colour) -> Rgb {
  srgb((u32(colour.red) << 16) | (u32(colour.green) << 8) | u32(colour.blue))
}
