// Turns the clatter into a WAV file, with a click for each flap that fell.
import math { tau }
import random
import ./timing { tick_time }

const sample_rate = 24_000
const tick_samples = sample_rate * tick_time.ms() / 1000
const click_samples = 400
const header_bytes = 44

// A WAV file can't be larger than 4 GiB, which is about a day of sound.
pub const max_ticks = (Int(u32.max_value()) - header_bytes) / (2 * tick_samples)

pub type TooLong {}

pub type Recording { pub readonly clatter: List<Int> = [] }  // How many flaps fell in each tick.
  claim @clatter.size <= max_ticks

pub fn Recording.new() -> Recording { Recording {} }

pub fn Recording.add_tick(edit self, flaps: Int) {
  claim fails == (old @clatter.size == max_ticks)
  claim if succeeds { @clatter == old @clatter + [flaps] }

  if @clatter.size == max_ticks { fail TooLong {} }
  @clatter.push(flaps)
}

pub fn Recording.write_wav<E>(self, write: fn([u8]) fails E) fails E {
  write(header(@clatter.size))

  var rng = random.new(0), clicks = List<List<F64>>()
  for _ in 0..16 { clicks.push(click(edit rng)) }

  // Clicks that fall at random add up to about the square root of their number.
  gain = 0.7 / F64(max(@clatter.max() else 0, 1)).sqrt()
  for flaps in @clatter {
    var mix = List.filled(tick_samples, 0.0)
    for _ in 0..flaps {
      start = rng.below(tick_samples - click_samples)
      for at, level in clicks[rng.below(clicks.size)] { mix[start + at] += level }
    }

    var pcm = List<u8>()
    for level in mix {
      pcm.put_le16(u16.wrap((level * gain * 32_767.0).to_int_clamped(-32_767, 32_767)))
    }

    write(pcm)
  }
}

// A card strikes the stack with a snap of noise, and then rings for a moment. No two are alike.
fn click(edit rng: random.Rng) -> List<F64> {
  pitch = 900.0 + 1400.0 * rng.float()
  List.filled_by(click_samples, at => {
    seconds = F64(at) / F64(sample_rate)
    snap = (2.0 * rng.float() - 1.0) * (-seconds / 0.0015).exp()
    ring = (tau * pitch * seconds).sin() * (-seconds / 0.003).exp()
    0.6 * snap + 0.4 * ring
  })
}

fn header(ticks: Int) -> List<u8> {
  file_bytes = u32(header_bytes + ticks * tick_samples * 2)
  var out = List<u8>()
  out.extend("RIFF")
  out.put_le32(file_bytes - 8)
  out.extend("WAVEfmt ")
  out.put_le32(16)  // The size of the format's fields.
  out.put_le16(1)   // Uncompressed samples.
  out.put_le16(1)   // One channel.
  out.put_le32(sample_rate)
  out.put_le32(sample_rate * 2)  // Bytes in a second.
  out.put_le16(2)                // Bytes in a sample.
  out.put_le16(16)               // Bits in a sample.
  out.extend("data")
  out.put_le32(file_bytes - header_bytes)
  out
}
