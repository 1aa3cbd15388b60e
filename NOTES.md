# Notes

## Rules that must always hold
1. Without noise, every bit comes back exactly, at every density, whatever the channel's rotation, and at any gain at which an F32 keeps the points apart. When following, that holds at any drift from -0.04 to 0.04, in bursts of two blocks to a million.
2. A confidence score is within one step of what a plain search for the nearest points gives, as the measured gain, rotation and any measured drift would deliver them. It never wraps around: however strong the signal or wild the sample, it stops at 127 or -127 with the right sign.
3. A channel never gets a grid whose margin is above its assured ratio or its data ratio, whatever its present grid and the slack. So the slack never delays a move down.
4. A channel isn't held back either: it gets the densest grid whose margin both ratios meet, which is its plain advice. The one exception is for a caller who gives its present grid. It keeps that grid while the lower of the two ratios is above the grid's range by less than the slack, so a slack of 0 gives the plain advice.
5. Samples that can't be used are refused, following or not, and never turned into confident bits.
6. The gain, rotation, drift, noise and assured ratio are measured from the test points alone, and scores go by that measurement.
7. A leak that's in step, from one channel up to three away, is never measured as gain, at any burst length. Nor are leaks from both next neighbors at once. When following, that holds for live channels that share a drift.
8. In bursts of 32 to 256 blocks, on or off, following or not, none of these alone wins a channel a denser grid than its true ratio allows, beyond a chance of one in a million: a steady echo up to a block late; a leak from one channel up to three away, at any spacing of the carriers and up to a block late; one channel's mirror image. A leak that's late or turning may pass for a little gain.
9. Given a channel's number and grid, the calls for one channel agree with a whole frame's, whether or not they follow drift or give present grids.
10. In a band of up to 1,024 channels, what the package sends of its own peaks no higher than random data might.
11. The same plan and payload always give the same samples, whether or not the receiver follows drift. A byte of padding depends only on its place in the frame. A channel's test points, and what it sends when it's off, depend only on its number and the block's.

## Other rules
- The layout of bits and test points is this package's own, and follows no radio standard. Every grid has a mean power of 1.
- A measured ratio of signal to noise stops at 60 dB, so a link without noise reports 60 dB and a little noise. The discount for luck comes off that, so at the default margin a burst of one block never gets more than `qam256`.
- That discount is about 3.5 dB for a burst of 16 blocks, 1.7 dB for 64 and 0.8 dB for 256. When a drift was measured, it's about 4.0, 1.9 and 0.9 dB.
- Rounding to an F32 counts as noise. So a link without noise reports under 60 dB below a gain of about 3e-42, or 8e-42 when following, since rounding can pass for a drift. Under about 1e-43, an F32 can't keep the points of the densest grid apart, so the scores fall and a sparser grid is recommended. Rounding never gives a wrong bit a score over 4.
- Under -60 dB, a channel counts as silent: its gain is 0, its ratio is minus infinity, its scores are all 0, and it's recommended `off`.
- The data ratio is the power of the measured response, over the mean squared distance from each data point to the nearest point of its grid, as that response would deliver it. It's right to 0.05 dB, stops at 60 dB and has no discount. In Gaussian noise alone, it changes the advice for at most 1 burst in 100.
- The data ratio has no lower limit, so one wild sample among the data points can turn a channel off for a frame.
- A margin may be negative, for a link with strong error correction. In the plain advice, a lower ratio or a wider margin never gets a denser grid.
- A plan has no size limit of its own. `frame_size` and `capacity` panic if their answer is over 2^56.
- One sample that isn't finite refuses its whole frame, even on a channel that's off, and the failure gives its index.
- `decide` reads a score of 0 as a 0, and pads a last partial byte with zeros.
- The package remembers nothing between frames. The present grids are taken at the caller's word, and needn't be those that the frame was sent on.
- A bad slack panics even with no present grids, and an empty list of them counts as a list of the wrong size.
- A slack has no upper limit, so a large one keeps a channel from ever moving up, even from `off`.
- A drift is counterclockwise, and is measured even on a channel that's off. When following, the rotation is the first sample's, and the gain, noise, data ratio and scores are those of the burst with the measured drift undone.
- A burst of one block gets the same answers as without following.
- A drift that measures over 0.053 either way isn't followed: it reads as 0, and counts as noise.
- A followed channel's noise isn't scaled up for fitting the drift, so on average it reads 7% low with two blocks, and 0.2% low with 64. The assured ratio allows for that.
- When following, a dead channel that hears a drifting neighbor may show a faint gain and a drift, in place of silence. It's still recommended `off`.
- `transmit` and `receive` use threads only on a frame of over 1,024 blocks in all, and `decide` on over 131,072 scores.
