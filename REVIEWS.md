# Reviews

## 2027-01-09, of 4d19bb8
I found two bugs, both in the advice, and none in the bits or the scores. Unless a case says otherwise, bursts have 64 blocks, the margin is 3 dB, there's no noise, and each frame is full of random bytes and is sent on the grids that the last one advised.

### What I tried
A separate program that imports the package, as README.md says to.
- 12,000 random bursts against a search of my own, following and not: every grid, gains from 1e-42 to 1e32, ratios from -30 to 70 dB, wild samples, drifts of ±0.04, constant payloads and empty plans. Scores were within 0.51 of a step, and data ratios within 0.001 dB. No bit was lost without noise. The calls for one channel agreed with a frame's, at random margins, slacks and present grids.
- 11 million soundings in Gaussian noise, of 1 to 64 blocks. No assured ratio was above the true one.
- One burst of four million blocks, and a million channels of one. Every bit came back, in under 2 s.
- Echoes, leaks, clipping, tones and mirror images, over several frames, and tones and mirror images on drifting channels too. I also checked the demo's counts, and the odds that README.md gives for a score of 28.

### Bugs
**1. A channel with an echo is advised `qam4096` whenever it's off, even if it's too poor for any grid.**
- Input: `Plan.sounding(1, 64)`, where sample i arrives as `sent[i] + 0.3 * sent[i - 4]`. The first four arrive as sent.
- Right answer: `off`. The echo is 10.5 dB down, and `qam4` needs 12.8. SPEC.md says that a channel below the margin is never assigned a denser grid, and README.md's limits have no echo.
- Seen: it measures 60 dB, assured 58.4, and is advised `qam4096`. That frame loses 8,363 of 24,576 bits, measures 10.6 dB, and is advised `off`. Then it's advised `qam4096` again, and so on in every other frame. Following and settling don't help.
- Weaker or shorter echoes win too. One of 0.1 (20 dB) that's 4 or 32 samples late is advised `qam4096` from a sounding, and loses over a fifth of that frame's bits. One of 0.25 (12.0 dB) that's 2 late swaps between `off` and `qam4`. With 256 blocks, one of 0.108 (19.3 dB) that's 1 late is advised `qam16`, which needs 19.6.

**2. A mismatch between a radio's two axes wins a denser grid, if that radio carries the whole band.**
- Input: `Plan.sounding(16, 256)`, joined into one signal by a DFT with channel c at (c - 7.5) / 16 of the sample rate. Scale its `re` by 1.028 and its `im` by 0.972, and split it again. More simply, in `Plan.sounding(2, 256)`, add 0.028 times the conjugate of each of channel 1's samples to channel 0's.
- Right answer: `qam64`. The image is 31.06 dB down, and `qam256` needs 31.5. README.md says that such a mismatch doesn't win a denser grid in up to 256 blocks, and SPEC.md says never.
- Seen: the gain reads 1.014 and the assured ratio 31.64 dB, and all 16 channels are advised `qam256`. In the simpler input, channel 0 reads the same. With 0.25 in place of 0.028 (12.0 dB), it's advised `qam4` and not `off`.
- The harm is small: the next frame lost no bits, and moved the channels down to `qam64`. With 64 blocks, the advice was right.

### Known gaps, for the owner to decide
- **Clipping can hold a channel on far too dense a grid for good.** With each part of a sample clamped to ±1.05, `qam4096` has a true ratio of 25.5 dB and a data ratio of 56. It's advised `qam4096` in every frame, and loses 4% of its bits, each with a score of 28 or more. The densest grid that loses none is `qam64`, three down, where README.md says "a grid too high". At ±1.0 the advice goes round `qam4096`, `qam1024` and `qam256`, even with settling, and each loses 3% to 5%.
- **A dead channel that hears one four away delivers that one's bits as its own.** With a leak of 0.01 and noise of 1e-7, it goes round `off`, `qam64` and `qam4`, and about half of its bits are confidently wrong. A live one with a leak of 0.1 loses bits for two frames, and then stays on `qam4`.
- **A fast drift can pass for a slow one, and not only when following, as README.md has it.** With 256 blocks, a drift of 2π/36 measures 14.1 dB without following, and so does 0.125 with it. The channel swaps between `off` and `qam4`, and over half of its bits are confidently wrong. Without following, the window is narrow: 0.1745 is turned off.
- **A leak from a next neighbor can be measured as gain, despite rule 7 in NOTES.md, if it's late or drifts.** One of 0.1 that's exactly a block late reads a gain of 1.098, and is advised `qam1024` at 20 dB. Without following, a drifting neighbor's leak passes for gain by up to 4.4% of its amplitude, divided by the number of blocks.
- **A steady tone wins more in longer bursts:** 0.6 dB at 16,384 blocks, when following.
- **The default slack does little for short bursts.** At the worst steady ratio from 26 to 36 dB, 1,000 frames changed grid 5 times with 64 blocks, 99 times with 16, and 285 with 4.

## 2027-01-09, of 4290752
A second review of the same code, which looked where the first didn't. I found two more bugs, both in what the test points measure. The first review's two are still open. The cases have the same defaults as above.

### What I tried
A separate program that imports the package.
- Whole modems, over several frames: channels joined by a DFT and sent through an amplifier with a limit, and carriers at several spacings. Also short payloads, negative margins, a drift that changes, and noise that isn't white.
- Following without noise on `qam4096`, at every burst length from 2 to 600 blocks and around each power of 2 up to 131,072, at drifts of 0 and ±0.04 and gains from 1e-41 to 1.9e38. No bit was lost. In noise, following cost no more bits than README.md says.
- 300 random frames gave the same scores and advice on one, three and four cores, without AVX-512, in a development build, in JavaScript, and from several callers at once.
- The ticket's cases 1 to 4, each grid's exact threshold, and huge channel numbers, margins and slacks were all right. Extreme gains made `receive` at most 9 times slower.

### Bugs
**1. A band's test points add up to one spike, so an amplifier that passes all of the data still loses the link.**
- Input: `Plan.sounding(64, 64)`. For each i, join the channels' samples i by an inverse DFT, scaled so that the data has a mean power of 1. Scale any value whose size is over 4 back to 4, which is 12 dB of headroom, and split it again.
- Right answer: a gain of 1, and every bit back. There's no noise, the data peaks at about 3.5, and every data point arrives within 1e-7 of where it was sent. Failing that, a grid that loses no bits. README.md expects clipping to spare the test points, and doesn't list their peak among a modem's jobs or in its limits.
- Seen: the test points peak at 8, the square root of the number of channels. Every channel measures a gain of 0.5 and 60 dB, and is advised `qam4096`. That frame loses 590,911 of 1,572,864 bits, 525,517 of them with a score of 28 or more. All 64 are then advised `off`, then `qam4096`, and so on, so no payload ever gets through. Following and settling don't help.
- With noise at 30 dB, it swaps between `off` and `qam16`, and loses 12% of the bits. It also swaps with 256 channels, and with 48 or 52 in a DFT of 64. With 20 it ends on `qam4`, and 50 stay `off`. The demo's 16 just fit.
- The same amplifier loses no bit on `qam4096` if the modem first turns channel c by πc²/64.

**2. A leak from one to three channels away is measured wholly as gain, at some spacings of the carriers.**
- Input: `Plan.sounding(3, 64)`, where channel 0's sample i also gets 0.1 times channel 2's, negated when i is odd. That's how it arrives if the carriers are 1.25 sample rates apart, since a leak turns by the difference of their frequencies.
- Right answer: a gain of 1, 20 dB and `qam4`, as without the negation. Rule 7 in NOTES.md says that such a leak is never measured as gain, and README.md only tells a modem to keep apart channels that are a multiple of four away.
- Seen: a gain of 1.1, 60 dB and `qam4096`, following or not. Its next two frames lose 23% and 11% of their bits, all confidently, before it comes down.
- **A dead channel that hears 0.01 of that leak stays on `qam4096` for good.** Both of its ratios measure 60 dB, and half of its bits are confidently wrong in every frame.
- A next neighbor does the same if it's 1.75 sample rates above, or 1.25 below. Four carriers 1.75 apart, with square pulses, go round `off`, `qam4096` and a sparse grid. Channel 0's true ratio is 15.2 dB, and the `qam4096` frame loses a third of its bits.
- The spacing has to be nearly exact. A next neighbor that's 1, 1.2, 1.25, 1.35, 1.5 or 1.74 above was measured as noise.

### Known gaps, for the owner to decide
- **One short payload sends a clipped channel back to `qam4096`.** Take two channels, and an amplifier that limits each sample's size to 1.2. Full frames hold them on `qam16`, and lose nothing. After a payload of 12 bytes, as in README.md's example, both are advised `qam4096`, even with settling. The next two full frames lose about 6% of their bits, confidently. It happens from `qam256` too, so README.md's limit on sparse grids doesn't cover it, and a modem can't scramble the padding that `transmit` adds.
- **"One in a million, in Gaussian noise" needs the noise to be white,** which neither README.md nor NOTES.md says. At 19.5 dB, where each sample's noise has a correlation of 0.9 with the last, 12 of 100,000 soundings got a grid that needs more. At 0.99, 2,404 did. In white noise, none did.
- **At a margin of -5 dB, the data ratio can't move a channel off `qam4096`, unless its points fall outside the grid.** With every data point replaced by random parts from -1 to 1, it stayed there in every frame. At -3 it came down.
- **With two blocks, following hides much of a change in the drift,** which README.md says counts as noise. If sample i is turned by 5e-5 times i², a sounding is assured 36.5 dB and advised `qam256`, though the data ratio is about 27. That frame lost 7 of 512 bits. With 3 or 64 blocks, the advice was safe.
