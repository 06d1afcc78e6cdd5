// Scatters short faded snippets of a recording, called grains, into an evolving stereo texture.

pub module

must only panic explicitly

import ./core/curve
import ./core/grain
import ./core/recording

pub type Curve = curve.Curve
pub type CurveError = curve.CurveError
pub type Point = curve.Point

pub type Recording = recording.Recording
pub type RecordingError = recording.RecordingError
pub type SampleRate = recording.SampleRate

pub type Grain = grain.Grain
pub type Length = grain.Length
pub type Step = grain.Step
