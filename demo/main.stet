// A simulated link between two villages. It measures the band, loads it, and adapts when rain
// comes. Then it follows the band as it drifts, and lets a channel settle on its grid.

import math { pi }
import random
import softbits { Grid, Plan, Reception, Sample }
import softbits/simulator { Channel }

const channel_count = 16
const blocks = 128

// An echo off a hillside cancels part of the band, and a neighbor's radio spills into channel 12.
fn band(rain_loss_db: F64) -> List<Channel> {
  List.filled_by(channel_count, at => {
    angle = pi * F64(at + 3) / 8.2
    (re, im) = (1.0 + 0.97 * angle.cos(), -0.97 * angle.sin())
    Channel {
      gain: re.hypot(im) * 10.0.pow(-(rain_loss_db + 0.7 * F64(at)) / 20.0),
      rotation: im.atan2(re) + 0.4 * F64(at),
      noise: if at == 12 { 5e-3 } else { 5e-5 },
    }
  })
}

fn arrivals(plan: Plan, payload: [u8], channels: [Channel], edit rng: random.Rng) -> List<Sample> {
  var samples = plan.transmit(payload)
  size = plan.burst_size()
  for at, channel in channels {
    channel.carry(edit samples[at * size..(at + 1) * size], edit rng)
  }

  samples
}

fn send(plan: Plan, payload: [u8], channels: [Channel], edit rng: random.Rng) -> Reception {
  plan.receive(arrivals(plan, payload, channels, edit rng))
}

fn wrong_bits(sent: [u8], heard: [u8]) -> Int {
  var wrong = 0
  for at, byte in sent { wrong += (byte ^ heard[at]).count_ones() }
  wrong
}

// Sends a frame of random bytes, and prints how many of its bits came back wrong.
fn try_plan(title: Str, plan: Plan, channels: [Channel], edit rng: random.Rng) -> Reception {
  payload = rng.bytes(plan.capacity())
  reception = send(plan, payload, channels, edit rng)
  wrong = wrong_bits(payload, softbits.decide(reception.scores))
  bits = 8 * payload.size
  Console.print(
    "{title.pad_end(30)}{bits.with_commas().pad_start(8)} bits, {wrong.with_commas()} wrong"
  )
  reception
}

fn print_band(channels: [Channel], reception: Reception) {
  Console.print("channel  true dB  measured  assured  grid")
  for at, grid in reception.recommend() {
    (channel, estimate) = (channels[at], reception.estimates[at])
    true_db = 10.0 * (channel.gain * channel.gain / channel.noise).log10()
    figures = [true_db, estimate.snr_db(), estimate.assured_snr_db()]
    columns = figures.map(db => db.to_fixed(1).pad_start(9)).join("")
    bar = "#".repeat(grid.bits_per_point())
    Console.print("{"{at}".pad_start(7)}{columns}   {grid.name.pad_end(8)} {bar}".trim_end())
  }
}

// Sends the same bytes on a fair channel and a poor one. Where the two disagree, bits alone can't
// say which to believe, but scores can simply be added.
fn show_combining(edit rng: random.Rng) {
  plan = Plan { grids: [:qam16, :qam16], blocks }
  message = rng.bytes(plan.capacity() / 2)
  channels = [Channel.with_snr(12.0, 0.5, 1.0), Channel.with_snr(10.0, 0.4, -2.0)]
  scores = send(plan, message + message, channels, edit rng).scores
  (first, second) = (scores[..scores.size / 2], scores[scores.size / 2..])
  added = List.filled_by(first.size, at => first[at].saturating_add(second[at]))

  Console.print("The same {first.size.with_commas()} bits, sent on two weak channels:")
  for (title, each_score) in [
    ("the first alone", first),
    ("the second alone", second),
    ("their scores added", added[..]),
  ] {
    Console.print("  {title.pad_end(20)}{wrong_bits(message, softbits.decide(each_score))} wrong")
  }
}

// The two radios' frequencies differ a little, and more at the top of the band. The same samples
// are received twice.
fn show_drift(plan: Plan, steady: [Channel], edit rng: random.Rng) {
  channels =
    List.filled_by(steady.size, at => Channel { ..steady[at], drift: 0.002 + 1e-4 * F64(at) })
  payload = rng.bytes(plan.capacity())
  samples = arrivals(plan, payload, channels, edit rng)

  Console.print("The same {(8 * payload.size).with_commas()} bits, over a clear band that drifts:")
  for (title, follow_drift) in [("without following", false), ("following", true)] {
    reception = plan.receive(samples, follow_drift)
    wrong = wrong_bits(payload, softbits.decide(reception.scores))
    off = reception.recommend().count(grid => grid is :off)
    Console.print("  {title.pad_end(20)}{wrong.with_commas()} wrong, {off} channels advised off")
  }
}

// A steady channel is at the edge of two grids, and each frame is sent on the one that the last
// advised.
fn show_settling(edit rng: random.Rng) {
  (snr_db, frames) = (27.3, 1000)
  Console.print("A steady {snr_db} dB channel, over {frames.with_commas()} frames:")
  for (title, settles) in [("without settling", false), ("settling", true)] {
    var plan = Plan { grids: [:qam16], blocks: 64 }, changes = 0
    for _ in 0..frames {
      reception = send(plan, rng.bytes(plan.capacity()), [Channel.with_snr(snr_db)], edit rng)
      grids = if settles { reception.recommend(present: plan.grids) } else { reception.recommend() }
      if grids != plan.grids { changes += 1 }
      plan = Plan { ..plan, grids }
    }

    Console.print("  {title.pad_end(20)}{changes} changes of grid")
  }
}

fn main() {
  var rng = random.new(2027)
  (clear, rain) = (band(0.0), band(12.0))

  sounded = send(Plan.sounding(channel_count, blocks), [], clear, edit rng)
  print_band(clear, sounded)
  Console.print("")

  for grid in [Grid.qam4, :qam256] {
    fixed = Plan { grids: List.filled(channel_count, grid), blocks }
    _ = try_plan("Clear, {grid.name} everywhere", fixed, clear, edit rng)
  }

  plan = Plan { grids: sounded.recommend(), blocks }
  _ = try_plan("Clear, as recommended", plan, clear, edit rng)
  faded = try_plan("Rain, with the same plan", plan, rain, edit rng)
  _ = try_plan("Rain, as recommended", Plan { grids: faded.recommend(), blocks }, rain, edit rng)

  Console.print("")
  show_combining(edit rng)

  Console.print("")
  show_drift(plan, clear, edit rng)

  Console.print("")
  show_settling(edit rng)
}
