# tiletex

A fixed-rate texture codec whose maps are sampled while they're still compressed.
