# Reviews

## 2027-01-09, of 4d19bb8
I found two bugs, both in the advice, and none in the bits or the scores. Unless a case says otherwise, bursts have 64 blocks, the margin is 3 dB, there's no noise, and each frame is full of random bytes and is sent on the grids that the last one advised.

### What I tried
A separate program that imports the package, as README.md says to.
- 12,000 random bursts against a search of my own, following and not: every grid, gains from 1e-42 to 1e32, ratios from -30 to 70 dB, wild samples, drifts of ±0.04, constant payloads and empty plans. Scores were within 0.51 of a step, and data ratios within 0.001 dB. No bit was lost without noise. The calls for one channel agreed with a frame's, at random margins, slacks and present grids.
- 11 million soundings in Gaussian noise, of 1 to 64 blocks. No assured ratio was above the true one.
- One burst of four million blocks, and a million channels of one. Every bit came back, in under 2 s.
- Echoes, leaks, clipping, tones and mirror images, over several frames, and tones and mirror images on drifting channels too. I also checked the demo's counts, and the odds that README.md gives for a score of 28.

### Bugs
**1. A channel with an echo is advised `qam4096` whenever it's off, even if it's too poor for any grid.**
- Input: `Plan.sounding(1, 64)`, where sample i arrives as `sent[i] + 0.3 * sent[i - 4]`. The first four arrive as sent.
- Right answer: `off`. The echo is 10.5 dB down, and `qam4` needs 12.8. SPEC.md says that a channel below the margin is never assigned a denser grid, and README.md's limits have no echo.
- Seen: it measures 60 dB, assured 58.4, and is advised `qam4096`. That frame loses 8,363 of 24,576 bits, measures 10.6 dB, and is advised `off`. Then it's advised `qam4096` again, and so on in every other frame. Following and settling don't help.
- Weaker or shorter echoes win too. One of 0.1 (20 dB) that's 4 or 32 samples late is advised `qam4096` from a sounding, and loses over a fifth of that frame's bits. One of 0.25 (12.0 dB) that's 2 late swaps between `off` and `qam4`. With 256 blocks, one of 0.108 (19.3 dB) that's 1 late is advised `qam16`, which needs 19.6.

**2. A mismatch between a radio's two axes wins a denser grid, if that radio carries the whole band.**
- Input: `Plan.sounding(16, 256)`, joined into one signal by a DFT with channel c at (c - 7.5) / 16 of the sample rate. Scale its `re` by 1.028 and its `im` by 0.972, and split it again. More simply, in `Plan.sounding(2, 256)`, add 0.028 times the conjugate of each of channel 1's samples to channel 0's.
- Right answer: `qam64`. The image is 31.06 dB down, and `qam256` needs 31.5. README.md says that such a mismatch doesn't win a denser grid in up to 256 blocks, and SPEC.md says never.
- Seen: the gain reads 1.014 and the assured ratio 31.64 dB, and all 16 channels are advised `qam256`. In the simpler input, channel 0 reads the same. With 0.25 in place of 0.028 (12.0 dB), it's advised `qam4` and not `off`.
- The harm is small: the next frame lost no bits, and moved the channels down to `qam64`. With 64 blocks, the advice was right.

### Known gaps, for the owner to decide
- **Clipping can hold a channel on far too dense a grid for good.** With each part of a sample clamped to ±1.05, `qam4096` has a true ratio of 25.5 dB and a data ratio of 56. It's advised `qam4096` in every frame, and loses 4% of its bits, each with a score of 28 or more. The densest grid that loses none is `qam64`, three down, where README.md says "a grid too high". At ±1.0 the advice goes round `qam4096`, `qam1024` and `qam256`, even with settling, and each loses 3% to 5%.
- **A dead channel that hears one four away delivers that one's bits as its own.** With a leak of 0.01 and noise of 1e-7, it goes round `off`, `qam64` and `qam4`, and about half of its bits are confidently wrong. A live one with a leak of 0.1 loses bits for two frames, and then stays on `qam4`.
- **A fast drift can pass for a slow one, and not only when following, as README.md has it.** With 256 blocks, a drift of 2π/36 measures 14.1 dB without following, and so does 0.125 with it. The channel swaps between `off` and `qam4`, and over half of its bits are confidently wrong. Without following, the window is narrow: 0.1745 is turned off.
- **A leak from a next neighbor can be measured as gain, despite rule 7 in NOTES.md, if it's late or drifts.** One of 0.1 that's exactly a block late reads a gain of 1.098, and is advised `qam1024` at 20 dB. Without following, a drifting neighbor's leak passes for gain by up to 4.4% of its amplitude, divided by the number of blocks.
- **A steady tone wins more in longer bursts:** 0.6 dB at 16,384 blocks, when following.
- **The slack never delays a move down,** which is the open question in NOTES.md. A channel on `qam64` at 25.0 dB is advised `qam16`, where the ticket keeps it. I agree that SPEC.md calls for this.
- **The default slack does little for short bursts.** At the worst steady ratio from 26 to 36 dB, 1,000 frames changed grid 5 times with 64 blocks, 99 times with 16, and 285 with 4.
