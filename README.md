# softbits
Turns noisy radio samples into bits with confidence scores, and recommends how densely to load each part of the band.
