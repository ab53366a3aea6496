// The shape of the sand: winding ridges that lie across the wind.
import math { tau }
import random { Rng }

import ./spot { Spot, rounded }

// How far through a dune its crest comes.
const crest = 0.68

// The three phases say where the ridges wind, where they wobble, and where they're tallest.
pub data Dunes {
  height: F64,
  wavelength: F64 = 260.0,
  wind_radians: F64 = 0.0,
  winding: F64 = 0.0,
  wobble: F64 = 0.0,
  swell: F64 = 0.0,
}

pub fn random_dunes(edit rng: Rng) -> Dunes {
  Dunes {
    height: 42.0 + 8.0 * rng.float(),
    wavelength: 220.0 + 70.0 * rng.float(),
    wind_radians: -0.2 + 1.2 * rng.float(),
    winding: tau * rng.float(),
    wobble: tau * rng.float(),
    swell: tau * rng.float(),
  }
}

pub fn Dunes.height_at(self, x: F64, y: F64) -> F64 {
  (downwind, across) = @facing_wind(x, y)
  share = 0.62 + 0.38 * (across / 105.0 + downwind / 140.0 + @swell).sin()
  @height * share * ridge(@wavelengths_to(downwind, across))
}

// This is positive between a crest and the trough behind it. Unlike the slope, it changes smoothly
// at a crest, so it can be outlined cleanly.
pub fn Dunes.shelter_at(self, x: F64, y: F64) -> F64 {
  (downwind, across) = @facing_wind(x, y)
  half_lee = (1.0 - crest) / 2.0
  (tau * (@wavelengths_to(downwind, across) + half_lee)).cos() - (tau * half_lee).cos()
}

// How far a point is along the wind, and across it.
fn Dunes.facing_wind(self, x: F64, y: F64) -> (F64, F64) {
  (sine, cosine) = (@wind_radians.sin(), @wind_radians.cos())
  (x * cosine + y * sine, y * cosine - x * sine)
}

fn Dunes.wavelengths_to(self, downwind: F64, across: F64) -> F64 {
  drift = 62.0 * (across / 110.0 + downwind / 330.0 + @winding).sin()
    + 21.0 * (across / 47.0 - downwind / 170.0 + @wobble).sin()
  (downwind + drift) / @wavelength
}

// The cross section of a dune, from 0 to 1. It climbs gently from the windward side to a sharp
// crest, and drops steeply behind it.
fn ridge(wavelengths: F64) -> F64 {
  along = wavelengths.floor_mod(1.0)
  climbed = if along < crest { along / crest } else { (1.0 - along) / (1.0 - crest) }
  climbed * climbed * (2.0 - climbed)
}

// How much higher `to` is than `from`, in tenths.
pub fn Dunes.rise(self, from: Spot, to: Spot) -> Int {
  rounded(10.0 * (@height_at(F64(to.x), F64(to.y)) - @height_at(F64(from.x), F64(from.y))))
}
