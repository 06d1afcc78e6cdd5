// Scatters short faded snippets of a recording, called grains, into an evolving stereo texture.

pub module

must only panic explicitly

import ./core/curve

pub type Curve = curve.Curve
pub type CurveError = curve.CurveError
pub type Point = curve.Point
