# Notes

## Rules that must always hold
1. Without noise, every bit comes back exactly, at every density, whatever the channel's rotation, and at any gain at which an F32 keeps the points apart. When following, that holds at any drift from -0.04 to 0.04, in bursts of two blocks to a million.
2. A confidence score is within one step of what a plain search for the nearest points gives, as the measured gain, rotation and any measured drift would deliver them.
3. A score never wraps around: however strong the signal or wild the sample, it stops at 127 or -127 with the right sign.
4. A channel never gets a grid whose margin is above its assured ratio or its data ratio, whatever its present grid and the slack. So the slack never delays a move down.
5. A channel isn't held back either: it gets the densest grid whose margin both of them meet, which is its plain advice. The one exception is for a caller who gives its present grid. It keeps that grid while the lower of the two ratios is above the grid's range by less than the slack.
6. Samples that can't be used are refused, and never turned into confident bits.
7. A leak that's in step, from one channel up to three away, is never measured as gain, at any burst length. Nor are leaks from both next neighbors at once. When following, that holds for live channels that share a drift.
8. Scores, and the measured gain, rotation, drift, noise and assured ratio, come from the test points alone.
9. Given a channel's number and grid, the calls for one channel agree with a whole frame's, whether or not they follow drift or give present grids.
10. Following drift is the receiver's choice alone. It changes nothing on the air, no refusal, and no answer for a caller who doesn't ask.
11. A caller who gives no present grids, or a slack of 0, gets exactly the plain advice.
12. Every channel is advised either its present grid or its plain advice.
13. A channel whose ratio is outside its present grid's range by the slack or more gets its plain advice.
14. In bursts of 32 to 256 blocks, on or off, following or not, none of these alone wins a channel a denser grid than its true ratio allows, beyond a chance of one in a million: a steady echo up to a block late; a leak from one channel up to three away, at any spacing of the carriers and up to a block late; one channel's mirror image. A leak that's late or turning may pass for a little gain.
15. In a band of up to 1,024 channels, what the package sends of its own peaks no higher than random data might.
16. The same plan and payload always give the same samples.

## Other rules
- A grid's required margin is the ratio of signal to noise at which at most 1 raw bit in 1,000 is wrong, plus the caller's margin, which is 3 dB by default.
- A channel that falls below the margin of its present grid is moved down to the densest whose margin it meets, or turned off.
- "Never" is exact for what's measured. For the true channel it can only be a chance, so the assured ratio is discounted until that's under one in a million, in white Gaussian noise. It's discounted further if a drift was measured too.
- Scores take the measurement as exact, and aren't discounted for a short burst.
- Under a gain of about 1e-43, an F32 can't keep the points of the densest grid apart. That rounding counts as noise, so the scores fall and a sparser grid is recommended.
- A byte of padding depends only on its place in the frame. A channel's test points, and what it sends when it's off, depend only on its number and the block's.
- The layout of bits and test points is this package's own, and follows no radio standard.
- A plan has no size limit, so `transmit` panics if a frame doesn't fit in memory.
- A measured ratio of signal to noise stops at 60 dB, so a link without noise reports 60 dB and a little noise. Under a gain of about 3e-42 it reports less, for the rounding of its samples.
- The discount for luck comes off that 60 dB, so at the default margin a burst of one block never gets more than `qam256`.
- Under -60 dB, a channel counts as silent: its gain is 0, its ratio is minus infinity, its scores are all 0, and it's recommended `off`.
- The data ratio has no lower limit, so one wild sample among the data points can turn a channel off for a frame.
- A margin may be negative, for a link with strong error correction.
- One sample that isn't finite refuses its whole frame, even on a channel that's off, and the failure gives its index.
- `decide` reads a score of 0 as a 0, and pads a last partial byte with zeros.
- The package remembers nothing between frames, so a channel near a threshold may alternate between two grids unless the caller gives its present one.
- The present grids are taken at the caller's word, and needn't be those that the frame was sent on.
- A slack that's negative or isn't finite panics, even with no present grids. So does a list that hasn't one grid for each channel, even an empty one.
- A slack has no upper limit, so a large one keeps a channel from ever moving up, even from `off`.
- When following, the rotation is the first sample's, and the gain, noise, data ratio and scores are those of the burst with the measured drift undone.
- A silent channel has no drift to read. Nor does a burst of one block, which gets the same answers as without following.
- A drift that measures over 0.053 either way isn't followed: it reads as 0, and counts as noise. One of over 0.12 may pass for a slow one.
- A followed channel's noise isn't scaled up for fitting the drift, so on average it reads 7% low with two blocks, and 0.2% low with 64. The assured ratio allows for that.
- When following, a dead channel that hears a drifting neighbor may show a faint gain and a drift, in place of silence. It's still recommended `off`.
- When following, rounding counts as more noise, since it can pass for a drift. So a link without noise reports under 60 dB below a gain of about 8e-42.
