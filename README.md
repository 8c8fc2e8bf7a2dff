# reblock
Feeds fixed, overlapping blocks of samples to audio effects, from a host's irregular deliveries.
