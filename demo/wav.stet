// Just enough of the WAV format for the demo: 16-bit PCM, in mono or stereo.

import error
import grains { Recording }

pub fn decode(file: [u8]) -> Recording {
  format = chunk(file, "fmt ") else fail error.other("that isn't a WAV file")
  data = chunk(file, "data") else fail error.other("the WAV file has no samples, or is cut short")
  if format.le16(0) != 1 or format.le16(14) != 16 {
    fail error.other("the demo only reads 16-bit PCM")
  }

  rate = format.load_le32(4)
  samples = List.filled_by(data.size / 2, i => F32(i16.wrap(data.load_le16(2 * i))) / 32768.0)
  match format.load_le16(2) {
    1 => Recording.mono(samples, rate)
    2 => Recording.stereo(samples, rate)
    else => fail error.other("the demo only reads mono and stereo")
  }
}

fn chunk(file: [u8], name: Str) -> [u8]? {
  if not file.starts_with("RIFF") { return none }
  var at = 12
  while file.le32(at + 4) is some(size) {
    if file[at..].starts_with(name) { return file.slice(at + 8, at + 8 + size) }
    at += 8 + Int(size).round_up(2)
  }

  none
}

// Takes stereo samples from -1 to 1.
pub fn encode(samples: [F32], rate: Int) -> List<u8> {
  var file = copy "RIFF".bytes
  file.put_le32(u32(36 + 2 * samples.size))
  file.extend("WAVEfmt ")
  file.put_le32(16)
  file.put_le16(1)  // PCM
  file.put_le16(2)  // channels
  file.put_le32(u32(rate))
  file.put_le32(u32(4 * rate))  // bytes in a second
  file.put_le16(4)              // bytes in a frame
  file.put_le16(16)             // bits in a sample
  file.extend("data")
  file.put_le32(u32(2 * samples.size))
  for sample in samples {
    file.put_le16(u16.wrap((sample * 32767.0).round().to_int_clamped(-32767, 32767)))
  }

  file
}
