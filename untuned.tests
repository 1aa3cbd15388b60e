// What the package sends, and its arithmetic on a steady channel, written one number at a time with
// no vectors or shortcuts. The package has to give exactly these answers, so change both together.
// plain.tests checks that they're the right ones.

import splitmix
import ./estimate { Estimate }
import ./grid { Grid, Sample }

fn bit_at(bytes: [u8], at: Int) -> Bool { (bytes[at / 8] >> (at % 8)) & 1 == 1 }

// Returns the start of one of the streams that the package draws on. Stream 0 pads a payload.
pub fn random_bytes(stream: Size, size: Size) -> List<u8> {
  var state = splitmix.mix(u64(stream)), bytes = List<u8>()
  while bytes.size < size { bytes.put_le64(splitmix.next(edit state)) }
  bytes.truncate(size)
  bytes
}

// Each chirp starts as 1, and is then turned as a whole by the top two bits of the block's word.
fn test_points(channel: Size, block: Size) -> List<Sample> {
  chirps = ["EWSS", "ESNW", "EESN", "ENNE"]
  chirp = Int(
    ["013332220101", "121200312033", "200121033312", "332013101220"][channel % 4][block % 12] - '0'
  )
  var state = splitmix.mix(u64(2 * channel + 2)) +% u64(block) *% splitmix.increment
  turns = Int(splitmix.next(edit state) >> 62)
  chirps[chirp].bytes.map(
    letter => match ("ENWS".find(letter) else panic("no such point")) + turns {
      0 | 4 => Sample { re: 1.0, im: 0.0 }
      1 | 5 => Sample { re: 0.0, im: 1.0 }
      2 | 6 => Sample { re: -1.0, im: 0.0 }
      else => Sample { re: 0.0, im: -1.0 }
    }
  )
}

// Returns a burst of this many blocks that carries the bytes.
pub fn burst(channel: Size, grid: Grid, bytes: [u8], blocks: Size) -> List<Sample> {
  if grid is not :off { return burst_on(channel, grid, bytes, blocks) }
  burst_on(channel, :qam4, random_bytes(2 * channel + 1, 8 * blocks), blocks)
}

fn burst_on(channel: Size, grid: Grid, bytes: [u8], blocks: Size) -> List<Sample> {
  unit = F32(1.0 / grid.mean_power().sqrt())
  var samples = List<Sample>()
  for block in 0..blocks {
    samples.extend(test_points(channel, block))
    for k in 0..32 {
      var position = [F32(0); 2], crease = F32(1)
      for depth in reverse 0..grid.bits_per_axis {
        for axis in 0..2 {
          distance = crease - position[axis]
          at = 64 * (block * grid.bits_per_axis + depth) + 32 * axis + k
          position[axis] = if bit_at(bytes, at) { -distance } else { distance }
        }

        crease *= 2.0
      }

      samples.push(Sample { re: position[0] * unit, im: position[1] * unit })
    }
  }

  samples
}

fn response_at(channel: Size, samples: [Sample], block: Size, k: Size) -> (F64, F64) {
  (heard, sent) = (samples[36 * block + k], test_points(channel, block)[k])
  (F64(heard.re * sent.re + heard.im * sent.im), F64(heard.im * sent.re - heard.re * sent.im))
}

pub fn measure(channel: Size, samples: [Sample]) -> Estimate {
  blocks = samples.size / 36
  count = 4 * blocks
  var sum_re = [0.0; 4], sum_im = [0.0; 4], scatter = [0.0; 4]
  for block in 0..blocks {
    for k in 0..4 {
      (re, im) = response_at(channel, samples, block, k)
      sum_re[k] += re
      sum_im[k] += im
    }
  }

  response = Sample { re: F32(sum_re.sum() / F64(count)), im: F32(sum_im.sum() / F64(count)) }
  for block in 0..blocks {
    for k in 0..4 {
      (re, im) = response_at(channel, samples, block, k)
      (off_re, off_im) = (re - F64(response.re), im - F64(response.im))
      scatter[k] += off_re * off_re + off_im * off_im
    }
  }

  Estimate.of(response, scatter.sum() / F64(count - 1), count)
}

pub fn scores(grid: Grid, estimate: Estimate, samples: [Sample]) -> List<i8> {
  (blocks, bits) = (samples.size / 36, grid.bits_per_axis)
  var out = List.filled(blocks * 64 * bits, i8(0))
  if grid is :off or estimate.snr() == 0.0 { return out }

  scale = grid.mean_power().sqrt() / estimate.response.power()
  weight = F32(16.0 * estimate.snr() / grid.mean_power())
  (along, across) = (F64(estimate.response.re), F64(estimate.response.im))
  for block in 0..blocks {
    for k in 0..32 {
      point = samples[36 * block + 4 + k]
      re = F32((F64(point.re) * along + F64(point.im) * across) * scale)
      im = F32((F64(point.im) * along - F64(point.re) * across) * scale)
      for axis, start in [re, im] {
        var position = start, crease = F32(1 << (bits - 1))
        for depth in 0..bits {
          distance = position.abs()
          n = min((distance * 0.5).floor(), crease - 1.0)
          steps = ((n + 1.0) * (distance - n)).copysign(position) * weight
          out[64 * (block * bits + depth) + 32 * axis + k] =
            i8(steps.round_half_even().to_int_clamped(-127, 127))
          position = crease - distance
          crease *= 0.5
        }
      }
    }
  }

  out
}

pub fn assured_snr_db(estimate: Estimate) -> F64 {
  count = F64(estimate.test_points)
  surprise = -(1e-6 / 2.0).ln()
  var safe = 0.0, unsafe = 1.0
  for _ in 0..20 {
    r = (safe + unsafe) / 2.0
    if (count - 1.0) * (r - 1.0 - r.ln()) >= surprise { safe = r } else { unsafe = r }
  }

  amplitude = (estimate.snr() * safe).sqrt() - (surprise / count).sqrt()
  if amplitude <= 0.0 { return -F64.infinity() }
  10.0 * (amplitude * amplitude / (1.0 + 1.0 / count)).log10()
}
