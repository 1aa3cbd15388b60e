# softbits
Turns noisy radio samples into bits with confidence scores, and recommends how densely to load each part of the band. It sends bits as points on square grids (QAM), with known test points among them. From those the receiver measures each channel's gain, rotation and noise, and SIMD loops then give every bit a score for an error-correcting decoder to use.

Add it to a project with `stet add DIR village/softbits`, where DIR is this folder.

```stet
import random
import village/softbits { Plan }
import village/softbits/simulator { Channel }

// Stands in for the radio: three channels, at 8, 23 and 38 dB.
fn carry(plan: Plan, edit samples: [softbits.Sample], edit rng: random.Rng) {
  size = plan.burst_size()
  for at, snr_db in [8.0, 23.0, 38.0] {
    channel = Channel.with_snr(snr_db, gain: 0.1, rotation: 2.0)
    channel.carry(edit samples[at * size..(at + 1) * size], edit rng)
  }
}

fn main() {
  var rng = random.new(1)

  // Measure the band with test points alone.
  sounding = Plan.sounding(channels: 3, blocks: 64)
  var samples = sounding.transmit([])
  carry(sounding, edit samples, edit rng)
  plan = Plan { grids: sounding.receive(samples).recommend(), blocks: 64 }
  Console.print("{plan.grids} carry {plan.capacity()} bytes")  // [off, qam16, qam256] carry 3072 bytes

  // Once both ends have the plan, send by it.
  samples = plan.transmit("rain at noon")
  carry(plan, edit samples, edit rng)
  scores = plan.receive(samples).scores
  Console.print(softbits.decide(scores)[..12].utf8_lossy())  // rain at noon
}
```
demo/main.stet loads a band of 16 channels, adapts when rain comes, follows the band as it drifts, and counts a steady channel's changes of grid with and without settling. Build it with `stet build demo/main.stet -o tmp/demo`, and run `tmp/demo`.

## Scores
A score is an i8 from -127 to 127. It's positive for a 0 and negative for a 1, and 0 means no idea. It is 4 times the natural logarithm of the odds, judged by the nearest point with each value of the bit, so 9 is about 10 to 1 and 28 about 1,000 to 1. `decide` keeps just the signs.

Those odds take the measurement as exact, so a short burst overstates them on a faded channel. On `qam4` at 0 dB, a score of 28 is wrong about 1 time in 600 with 64 blocks, 1 in 300 with 16, and 1 in 14 with one.

## Grids
| Grid | `off` | `qam4` | `qam16` | `qam64` | `qam256` | `qam1024` | `qam4096` |
|-|-|-|-|-|-|-|-|
| Bits a point | 0 | 2 | 4 | 6 | 8 | 10 | 12 |
| Signal to noise needed, in dB | | 9.8 | 16.6 | 22.6 | 28.5 | 34.3 | 40.2 |

At the needed ratio, 1 bit in 1,000 is wrong. `recommend` picks the densest grid that leaves a margin above that, which is 3 dB unless you pass another. It goes by the lower of two ratios:
- **The assured ratio,** `assured_snr_db()`, comes from the test points, and is discounted in case they were lucky: by about 3.5 dB for a burst of 16 blocks, 1.7 dB for 64 and 0.8 dB for 256.
- **The data ratio,** `data_ratio_db`, shows damage that spares the test points, such as clipping, coarse rounding or a crackle, which may move a channel down for a frame. It's the power of the measured response, over the mean squared distance from each data point to the nearest point of the burst's grid, as that response would deliver it. It's right to 0.05 dB, stops at 60 dB, and has no discount.

A channel that's off or silent has no data ratio. One that's off still sends test points, so it can be turned on again. Between them it sends points of `qam4` that look random, so that they show an echo.

## Frames
A frame has one burst for each channel, one after another. A burst is some blocks, each of 4 test points and 32 data points, and layout.stet says which bit goes where. A block's test points are one of four rows, given a quarter turn that looks random. Both depend on the block and on the channel's number, which counts from 0. Channels up to three apart never send the same row at once, so a leak between them that's in step is all measured as noise. A sample is two F32s, and every grid has a mean power of 1.

| Call | What it does |
|-|-|
| `plan.transmit(payload)` | Returns a frame's samples. It pads a short payload with bytes that look random and are the same each time, and fails on one over `plan.capacity()`. |
| `plan.receive(samples, follow_drift)` | Returns `scores`, and each channel's `estimates`. It fails if the frame has the wrong size, or a sample isn't finite. |
| `reception.recommend(margin_db, present, slack_db)` | Returns a grid for each channel. |
| `estimate.gain()`, `rotation()`, `drift`, `noise`, `snr_db()`, `data_ratio_db` | What was measured. |
| `map_bits(channel, grid, bytes, edit samples)` | Fills one channel's burst, in your own buffer. |
| `Burst.new(channel, samples)`, `burst.measure(grid, follow_drift)`, `burst.score(grid, estimate, edit scores)` | Receives one channel's burst, into your own buffer. |
| `recommend(estimate, margin_db, present, slack_db)`, `densest_grid(snr_db, margin_db)` | Picks one channel's grid, from a measurement or from a known ratio. |

Your modem has to split the band into channels, find where a frame starts, scramble the payload, correct errors, and tell the other end the plan. Unless you follow drift, a channel is taken to be steady for a burst, and drift is measured as noise.

### What the package sends of its own
The test points, the padding and a channel that's off all look like random data, and are the same each time. So:
- **A band of up to 1,024 channels peaks no higher than random data might,** when it's joined by a DFT. An amplifier with room for your data has room for these.
- **A short payload shows clipping as a full one does.**
- **In bursts of 32 to 256 blocks, none of these alone wins a channel too dense a grid,** beyond a chance of one in a million: a steady echo up to a block late; a leak from one channel up to three away, at any spacing of the carriers and up to a block late; one channel's mirror image. That holds on or off, and following or not.

That has some costs:
- **A channel that's off sends at full power,** where test points alone would take a ninth of it. It drains a battery and leaks into its neighbors like any other, so turning a channel off doesn't keep that part of the band quiet.
- **Padding isn't zeros,** so a payload has to say how long it is.
- **Both ends need this version.** They can't measure the test points of one that sent silence and zeros.
- **The calls for one channel need its true number,** at both ends. Channels that are given the same number send the same points, which add up to spikes.
- **It takes a little time,** which Speed gives.

## Following drift
Two radios never share exactly one frequency, so a channel's rotation creeps on through a burst. Its drift is in radians a sample, counterclockwise: sample i is turned by the rotation plus i times the drift. Pass `follow_drift: true` to measure each channel's from its test points, and undo it. The other end needn't know.

```stet
plan = Plan { grids: [:qam256], blocks: 64 }
var samples = plan.transmit("rain at noon")
Channel.with_snr(35.0, drift: 0.0005).carry(edit samples, edit rng)

reception = plan.receive(samples, follow_drift: true)
Console.print("{reception.recommend()}")  // [qam256], where it's [off] without following
if reception.estimates[0].drift is some(drift) { Console.print(drift.to_fixed(4)) }  // 0.0005
```
For one channel, call `burst.measure(grid, follow_drift: true)`. `burst.score` and `recommend` then go by that estimate.

- **Any drift from -0.04 to 0.04 is followed,** in a burst of two blocks or more, even on a channel that's off. Any change in it during a burst counts as noise.
- **The rotation is the first sample's.** The gain, noise, data ratio and scores are those of the burst with the measured drift undone.
- **`estimate.drift` is none** if you didn't ask, the channel is silent, or the burst has one block, which gets the same answers as without following.
- **The assured ratio is discounted a little more:** by about 4.0 dB for 16 blocks, 1.9 dB for 64 and 0.9 dB for 256.
- **It costs few bits, unless bursts are very short.** At the ratio that a grid needs, following loses about 1.01 times as many as a steady link with 64 blocks, 1.05 times with 16, 1.3 with 4, and 2 to 3 with two. Scores take the measured drift as exact too.

## Settling on a grid
A channel at the edge of two grids may be advised to swap in every other frame, and each swap means telling the other end a new plan. For advice that sits still, pass the grids now in use as `present`. The package remembers nothing between frames, so pass them each time.

```stet
plan = Plan { grids: [:qam16], blocks: 64 }
var samples = plan.transmit("rain at noon")
Channel.with_snr(28.0).carry(edit samples, edit rng)

reception = plan.receive(samples)
Console.print("{reception.recommend()}")  // [qam64]
Console.print("{reception.recommend(present: plan.grids)}")  // [qam16]
Console.print("{reception.recommend(present: plan.grids, slack_db: 0.3)}")  // [qam64]
```
For one channel, call `recommend(estimate, present: grid)`. Both work the same when following drift.

Each grid, `off` included, has a range of ratios at which it's the plain advice. At the default margin, `qam16`'s is from 19.6 dB up to 25.6.
- **A channel keeps its grid while its ratio is in that range, or above it by less than the slack,** which is 1.5 dB unless you pass another. So `qam16` is kept up to 27.1 dB, and a channel may stay on a sparser grid than it could have.
- **Any other channel gets the plain advice,** however many grids away that is.
- **A move down never waits.** A channel that's below its grid's range has lost its margin, so it moves down whatever the slack, and a silent one is turned off. It then needs the slack to move back up.

In the demo, a steady 27.3 dB channel changes grid 513 times in 1,000 frames, and with settling it never does. Shorter bursts are measured less steadily, so they may need more slack.

## Limits
Some trouble can still win a channel too dense a grid:
- **In bursts of under 32 blocks, an echo or a leak that's late or turning may hide.** With one or two blocks it can pass wholly for gain, and win 20 to 35 dB. From three blocks up none won in some thousands of trials at each of seven lengths, but that's no promise.
- **Bursts of over 256 blocks are only lightly tested,** at 2,048. No echo, leak, mirror image or tone has won anything there, since the test points never repeat.
- **A leak from a multiple of four channels away can still hide,** since those send the same rows, and only their turns differ. It can pass wholly for gain in bursts of under about 8 blocks, and win a few decibels up to 16. At 32, about one pair of channels in a thousand has a spacing at which it wins a fraction of one. Your modem has to keep those apart by as much as their grids need.
- **A payload that isn't scrambled can hide an echo, a leak or clipping.** It's sent as it is, and a run of zeros lands on one inner point.
- **At margins under -10 dB, a leak that's late or turning may win a grid,** since the little of it that passes for gain is then enough.
- **A point that's pushed near another still gets confident wrong bits, and looks better than it is.** So a channel may come down in steps, or stop a grid too high.
- **A sparse grid can't show what would clip a denser one,** and nor can a channel that's off. So a channel that has come down that far may be sent back up.
- **When following, a drift of over 0.12 either way may pass for a slow one.** Test points that are a block apart can't tell it from one that's a whole turn a block less. Short of that, a drift that measures over 0.053 isn't followed: it reads as 0, and counts as noise.

A little of a leak may pass for gain if it's late or turning, which includes one whose drift differs from the channel's. In 64 blocks that's up to about a quarter of the leak's size, and the discount for luck covers it.

## Speed
bench/busy_link.stet sends 4,000 frames of 590,000 samples, on every grid. These are its typical times for a frame, in microseconds, on a shared AMD EPYC with AVX-512. Most of it is spent waiting for memory, so the times vary by a third or more with what else the host is doing.

| | `transmit` | `receive` | `receive`, following | `decide` | `recommend` |
|-|-|-|-|-|-|
| Four cores | 80 | 190 | 360 | 35 | 6 |
| One core | 120 | 330 | 960 | 30 | 6 |
| One core, with AVX2 alone | 180 | 480 | 1,360 | 30 | 6 |

With the argument `drift`, every channel drifts and the receiver follows it. Its bursts have 16 or 64 blocks. Following takes about 3 times as long as a steady `receive` from there up to a million blocks, and 4 to 5.5 times as long with two.

Working out the test points' turns isn't in the table. On an Intel Xeon, it adds about 5% to `transmit` and `receive`, and 12% when following. A sounding takes as long to send as a loaded frame, and padding an empty payload adds up to a third on one core, or doubles it on four.

Given present grids, `recommend` takes about a third longer. The data ratio is about 10 microseconds of `receive` on four cores, 30 on one, and 90 with AVX2 alone.

`transmit` and `receive` share a frame's channels among the cores if it has over 1,024 blocks in all, and `decide` shares more than 131,072 scores. The answers are the same on any number of cores. Set `STET_CORES=1` to keep to one, which takes about a third of the CPU time, and is faster on an overloaded host. The calls for one channel never use threads.

Scoring is fastest on a channel that has its margin, where most blocks get nothing but the highest scores. If every channel has faded far below what its grid needs, `receive` can take four times as long. bench/main.stet times each grid by itself, without noise.

## What's proved
The rules about scores and advice take a channel's measurements as given. That its gain, rotation, drift, noise and two ratios are measured correctly is only tested, and some trouble does fool them: see Limits. The rules are about calls that return, and the last one says which calls can't panic.

**Without noise, every bit comes back, if drift isn't followed.** Under any plan, `transmit`, `receive` and `decide` return the payload exactly, followed by its padding, which is the same each time (proved.stet). Each channel may have any rotation, and any gain from 2e-8 to 1e8, and a burst may have up to a million blocks. "Without noise" means that each sample is where the channel's gain and rotation put it, to within about 1e-4 of the gain. When following, this rule is only tested.

**Scores are within one step of a plain search for the nearest points,** from `burst.score` and from `receive` (nearest.stet). The search undoes the measured gain and rotation, goes along each axis, and weighs its distances by the measured noise.
- Where no drift is followed, that covers gains from 1e-9 to 1e9, and samples whose parts are up to 50 times the gain. A grid's own points are under 2 times.
- When following, it covers gains from 1e-24 to 1e38, and samples up to 100 times the gain. The search undoes the drift by the same arithmetic as the code, so it's only tested that this turns each sample by the right angle.

**Scores never wrap around.** For any samples and any gain, following or not, every score is from -127 to 127, and a silent channel's are all 0. The step from a float to an i8 never flips a sign, and stops at those limits. Beyond the ranges above, that a score has the right sign is only tested.

**A channel never gets a grid whose margin is above its assured ratio or its data ratio.** That holds for a frame and for one channel, following or not, and settling or not.
- With no present grids, or a slack of 0, it gets the densest grid whose margin both ratios meet. That's the plain advice, in which a lower ratio or a wider margin never gets a denser grid.
- Given its present grid, it keeps that if the lower ratio is in the grid's range, or above it by less than the slack. Otherwise it gets the plain advice.
- A silent channel is recommended `off` at any margin and slack. Without following, a burst of zeros is measured as silent.
- A channel has a data ratio unless it's off or silent, and that ratio is never over 60 dB. The rest of its estimate is the same on any grid.
- At gains from 1e-24 to 1e38, the assured ratio is never above the measured one, which stops at 60 dB. Turning those two into decibels is only tested.

**A channel has a drift to read** exactly when the caller asked, it isn't silent, and its burst has two blocks or more. A burst of one block is measured as it is without following.

**Channels up to three apart send orthogonal test points,** in every block of every frame (proved.stet). That the receiver therefore measures a leak between them as noise, and not as gain, is only tested, and holds for a leak that arrives in step.

**Refusals and sizes**, which hold for large frames that are shared among cores, and when following:
- `Burst.new` and `receive` refuse samples exactly when they're the wrong size or one isn't finite, and report the first such sample. `transmit` refuses a payload exactly when it's over the capacity.
- `receive` gives one score for each bit and one estimate for each channel. Each channel is measured from its own burst, and scored by that measurement.
- `map_bits` and `transmit` send the test points for the channel's number, and send each channel's bits as the points that have those labels. A channel that's off sends a point of `qam4` at every data point. `decide` packs each score's sign.

**`map_bits`, `burst.measure`, `burst.score` and one channel's `recommend` never allocate.** The compiler checks that in this package's own build, but not in a program that imports it, or for JavaScript.

**`map_bits`, `Burst.new`, `burst.measure`, `burst.score`, `decide` and `reception.recommend` never panic,** given buffers and lists of the right size, a finite margin, and a slack that's finite and not negative.

The lemmas are in proofs/, which a caller needn't read. The proofs take a parallel loop to give the answers that its passes would give in order.

## What's only tested
- Outside the proved ranges: bits come back at gains from 1e-35 to 1e35, scores are within one step at gains from 1e-42 to 1e33 and for samples some thousands of times the gain, and huge samples get the highest scores, with the right signs. Where samples are too faint for an F32, rounding never gives a wrong bit a score over 4.
- Scores are within one step of a search over all of a grid's points at once, as the channel would deliver them (plain.tests). Simulated links meet the conditions of the proofs (proved.tests).
- The data ratio is within 0.05 dB of a search over all of a grid's points, at gains from 1e-45 to 1e38 and with wild samples. Clipping, rounding and crackles move a channel down as that search says. In Gaussian noise alone, it changes the advice for at most 1 burst in 100.
- Without following, samples, scores and what's measured from the test points are exactly those of the scalar code in untuned.tests, including for scores at the edge of the shortcut. Large frames give the same answers on threads.
- On a noisy channel, the measured gain, rotation and noise agree with the simulated ones. So do the table of needed ratios, and the odds that scores state.
- In decibels too, the assured ratio is never above the measured one. A channel just under a margin doesn't get the denser grid by luck. That the chance of it is under one in a million, in white Gaussian noise, comes from the bounds in estimate.stet.
- A leak that's in step, from one channel up to three away or from both next neighbors, leaves the measured gain and rotation alone and is measured as noise. Given a channel's number, the calls for one channel give a frame's answers.
- In bursts of 32 to 256 blocks, no echo, leak or mirror image wins a denser grid, at its worst angle and spacing, and at margins from -10 to 10 dB (interference.tests). Those cases are drawn at random, and test/sweep.stet also tries each of 1,024 channels of 32 blocks against its six neighbors. The chance of one in a million rests on the test points' acting as random ones would, which isn't proved.
- Soundings and padded frames of up to 1,024 channels peak under 5 times the band's root mean power, and 64 channels work through an amplifier with 12 dB of headroom (test/band.stet). A payload of any length shows its grid's clipping, to within 2 dB.
- In bursts of up to 16 blocks, or of 2,048, a steady tone doesn't win a channel a denser grid. Nor does its own mirror image, in up to 256.
- When following without noise, every bit comes back at any drift in the range, at gains from 1e-35 to 1e38, and in bursts of up to a million blocks (following.tests and test/drifting.stet). Zeros are silent, rounding never gives a wrong bit a score over 4, and the largest samples get the right signs.
- In noise, the drift is found nearly as well as it can be, and following costs few bits. The gain, noise, data ratio and scores agree with plain versions that turn each sample by its own angle. Faster drifts stay within the limits above. A leak that shares the channel's drift is all measured as noise, and one that doesn't wins no denser grid. Tones in short bursts are tested with following too, but only on channels that don't drift.
- When following, a channel just under a margin doesn't get the denser grid by luck, and noise alone is turned off. The chance of one in a million comes from the allowances in estimate.stet, which aren't proved.
- With settling, a steady 27.3 dB channel stays on `qam16` for 1,000 frames of 64 blocks (settling.tests).
- `receive` doesn't panic under any plan, and nor does `transmit` if the frame fits in memory.

A buffer of the wrong size, a plan with no blocks, a margin that isn't finite, a slack that's negative or isn't finite, or a list of present grids that hasn't one for each channel is checked at run time, and panics. So does `transmit` if the frame doesn't fit in memory, and `frame_size` or `capacity` if its answer is over 2^56. If a plan comes from the other end, check that `blocks` is at least 1, and no more than your link uses.
