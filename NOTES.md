# Notes

## Open questions about the spec
- **How are results "added together" if unchanged effects have to give back the input?** A plain sum
  of overlapping blocks, or of parallel paths, is louder than the input. So by default the results
  are added with weights that total one. A plain sum is there for those who ask for it, such as an
  effect that applies its own window, or paths that each carry one band. Rule 2 doesn't cover that.
- **What's a sample?** A 32-bit float. "Precisely" is taken to mean the same bits, and not just close.

## What must always hold
1. I get back exactly as many samples as I supplied, whatever the size of the delivery.
2. If my effects change nothing, I hear my input, late by exactly the reported delay.
3. How the sound card divides its deliveries never changes what I hear.
4. My effect only ever gets whole blocks of its own size, in order, with the overlap it asked for.
5. Parallel paths arrive together.
6. Nothing is allocated or freed once sound is flowing.
