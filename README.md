# softbits
This Stet package is for the programmer of a radio modem. It turns bytes into samples to send, and turns the noisy samples that arrive back into bits, each with a confidence score for an error-correcting decoder. It also recommends how densely to load each channel of the band.

Bits are sent as points on square grids (QAM), with known test points among them, from which the receiver measures each channel's gain, rotation and noise. Your modem still has to split the band into channels, find where a frame starts, scramble the payload, correct errors, and tell the other end the plan.

## A first link
Make a project and add the package, where DIR is the full path of this folder.

```sh
stet new link tool empty
cd link
stet add DIR village/softbits
```

Save this as src/main.stet, and run it with `stet run src/main.stet`. It prints what the two comments show.

```stet
import random
import village/softbits { Plan }
import village/softbits/simulator { Channel }

// Stands in for the radio: three channels, at 8, 23 and 38 dB.
fn carry(plan: Plan, edit samples: [softbits.Sample], edit rng: random.Rng) {
  for at, snr_db in [8.0, 23.0, 38.0] {
    channel = Channel.with_snr(snr_db, gain: 0.1, rotation: 2.0)
    channel.carry(edit samples.chunk(at, plan.burst_size()), edit rng)
  }
}

fn main() {
  var rng = random.new(1)

  // Measure the band, with every channel off.
  sounding = Plan.sounding(channels: 3, blocks: 64)
  var samples = sounding.transmit([])
  carry(sounding, edit samples, edit rng)
  plan = Plan { grids: sounding.receive(samples).recommend(), blocks: 64 }
  Console.print("{plan.grids} carry {plan.capacity()} bytes")  // [off, qam16, qam256] carry 3072 bytes

  // Once both ends have the plan, send by it.
  samples = plan.transmit("rain at noon")
  carry(plan, edit samples, edit rng)
  scores = plan.receive(samples).scores
  Console.print(softbits.decide(scores)[..12].utf8_lossy())  // rain at noon
}
```
For a longer tour, with rain and drift, run `stet build demo/main.stet -o tmp/demo` in this folder, and then `tmp/demo`.

## How to use it
**A frame has one burst for each channel,** and a burst is some blocks, each of 4 test points and 32 data points. A `Plan` gives each channel's grid and the number of blocks. `transmit` pads a short payload, and fails on a long one. `receive` returns the `scores` and each channel's `estimates`, and fails if the frame has the wrong size or a sample isn't finite. To work on one channel in your own buffers, call `map_bits`, `Burst.new`, `burst.measure`, `burst.score` and `recommend`.

**A score runs from -127 to 127.** It's positive for a 0 and negative for a 1, and 0 means no idea. It is 4 times the natural logarithm of the odds, so 28 is about 1,000 to 1. `decide` keeps just the signs.

**`recommend` picks the densest grid that leaves a margin** above what the grid needs. The margin is 3 dB unless you pass another.

| Grid | `off` | `qam4` | `qam16` | `qam64` | `qam256` | `qam1024` | `qam4096` |
|-|-|-|-|-|-|-|-|
| Bits a point | 0 | 2 | 4 | 6 | 8 | 10 | 12 |
| Signal to noise for 1 wrong bit in 1,000, in dB | | 9.8 | 16.6 | 22.6 | 28.5 | 34.3 | 40.2 |

It goes by the lower of two ratios. The *assured ratio* comes from the test points, and is discounted until the chance that they were just lucky is under one in a million. The *data ratio* says how near the data points are to the grid, which shows damage that spares the test points, such as clipping.

**To follow drift,** call `plan.receive(samples, follow_drift: true)`. Two radios never share exactly one frequency, so a channel's rotation creeps on through a burst, which otherwise counts as noise. Any drift from -0.04 to 0.04 radians a sample is followed, in a burst of two blocks or more. The other end needn't know.

**To let a channel settle on its grid,** call `reception.recommend(present: plan.grids)`. Otherwise one at the edge of two grids may swap in every other frame. It then moves up only when it has 1.5 dB more than the next grid's margin, or the `slack_db` that you pass. A move down never waits.

**A caller's mistake panics.** The mistakes are a buffer or a list of present grids of the wrong size, a plan with no blocks or too many for memory, a margin or slack that isn't finite, and a negative slack. So check `blocks` in a plan that comes from the other end.

## What the package sends of its own
The test points, the padding and a channel that's off all look like random data, and are the same each time. So they show echoes and clipping as data does, and an amplifier with room for your data has room for them. That has some costs:
- **A channel that's off sends at full power.** It drains a battery and leaks into its neighbors like any other.
- **Padding isn't zeros,** so a payload has to say how long it is.
- **Both ends need this version.** They can't measure the test points of one that sent silence and zeros.
- **The calls for one channel need its true number,** at both ends. Channels that are given the same number send the same points, which add up to spikes.
- **It takes time.** A sounding takes as long to send as a loaded frame, and an empty payload takes about a quarter longer.

## Limits
Some trouble can still win a channel too dense a grid:
- **Clipping can hold a channel several grids too high for good,** since a point that's pushed near another looks right, and gets confident wrong bits. With each part of a sample clamped to ±1.05, `qam4096` is advised in every frame, and loses about 4% of its bits. The densest grid that loses none is `qam64`.
- **A sparse grid can't show what would clip a denser one,** and nor can a channel that's off. So a channel that has come down that far may be sent back up.
- **The chance of one in a million needs white noise.** Noise that changes slowly from sample to sample is lucky far more often.
- **In bursts of under 32 blocks, an echo or a leak that's late or turning may hide.** With one or two blocks it can pass wholly for gain, and win 20 to 35 dB. Bursts of over 256 blocks are only lightly tested against these, at 2,048.
- **A leak from a multiple of four channels away can hide,** so your modem has to keep those apart. It can pass wholly for gain in under about 8 blocks, and win a few decibels in up to 16. In 32, about one pair in a thousand can win a fraction of one.
- **A payload that isn't scrambled can hide an echo, a leak or clipping,** since a run of zeros lands on one inner point.
- **A negative margin lets more hide.** At -5 dB, data points that are random but inside the grid don't move a channel off `qam4096`. Under -10 dB, a leak that's late or turning may win a grid, since up to about a quarter of it passes for gain in 64 blocks.
- **A drift of one whole turn a block passes for none,** even without following. When following, any drift of over 0.12 either way may pass for a slow one.
- **With two blocks, following can hide a change in the drift,** which otherwise counts as noise.

Short bursts have other costs too. Scores take the measurement as exact, so on `qam4` at 0 dB a score of 28 is wrong about 1 time in 600 with 64 blocks, but 1 in 14 with one. Following loses about 1% more bits than a steady link with 64 blocks, but 2 to 3 times as many with two. Short bursts may also need more slack.

## Speed
bench/busy_link.stet sends frames of 590,000 samples, on every grid. These are its median times for a frame, in microseconds, on a shared Intel Xeon with AVX-512. They vary by about a quarter with what else the host is doing.

| | `transmit` | `receive` | `receive`, following | `decide` | `recommend` |
|-|-|-|-|-|-|
| Four cores | 220 | 360 | 810 | 60 | 10 |
| One core | 460 | 1,070 | 2,520 | 105 | 12 |
| One core, with AVX2 alone | 570 | 1,210 | 3,200 | 105 | 11 |

`receive` is slower on channels that have faded, by about 60% if they have all lost 20 dB. Large frames are shared among the cores, with the same answers on any number. Set `STET_CORES=1` to keep to one. The calls for one channel never use threads.

## What's proved
These hold for calls that return. The rules about scores and advice take a channel's measurements as given.
- **Without noise, every bit comes back, if drift isn't followed.** That covers any plan of up to a million blocks, any rotation, and gains from 2e-8 to 1e8.
- **Scores are within one step of a plain search for the nearest points.** That covers gains from 1e-9 to 1e9, and samples up to 50 times the gain. When following, it covers gains from 1e-24 to 1e38 and samples up to 100 times the gain, but it's only tested that each sample is turned back by the right angle.
- **Scores never wrap around.** Every score is from -127 to 127, and the step from a float to a score never flips a sign.
- **A channel never gets a grid whose margin is above either of its ratios.** It gets the densest that both allow, unless it keeps its present grid within the slack.
- **A silent channel scores all zeros, and is advised `off`.** Any other has a data ratio unless it's off, and has a drift exactly when you asked and it has two blocks or more.
- **Channels up to three apart send orthogonal test points.** That a leak between them is therefore measured as noise is only tested.
- **A frame, a burst or a payload is refused exactly when it can't be used,** and the first sample that isn't finite is the one that's reported.
- **`map_bits`, `Burst.new`, `burst.measure`, `burst.score`, `decide` and `reception.recommend` never panic,** short of a caller's mistake. In this package's own native build, `map_bits`, `burst.measure`, `burst.score` and one channel's `recommend` never allocate.

`stet prove --list-claims` lists every claim, and the lemmas are in proofs/. The proofs take a parallel loop to give the answers that its passes would give in order.

## What's only tested
- A noisy channel's gain, rotation, drift, noise and two ratios are measured correctly, and the table of grids and the odds that scores state are right.
- A channel just under a margin doesn't get the denser grid by luck. The figure of one in a million comes from the bounds in discount.stet, which aren't proved.
- Every bit comes back when following without noise. Outside the proved ranges, bits come back at gains from 1e-35 to 1e38, scores are within one step at gains from 1e-42 to 1e33, and huge samples get the right signs.
- In bursts of 32 to 256 blocks, no echo up to a block late, leak from up to three channels away or mirror image wins a denser grid by itself. Nor does a steady tone, in up to 16 blocks or in 2,048.
- What the package sends of its own peaks no higher than random data might, in bands of up to 1,024 channels.
- The calls for one channel give a frame's answers, and vectors and threads change none of them.
- `receive` doesn't panic under any plan, and nor does `transmit` if the frame fits in memory.

To check all of this, run `stet prove --thorough` and then `stet test --thorough --scripts`. NOTES.md has the rules that a change has to keep, and the finer points.
