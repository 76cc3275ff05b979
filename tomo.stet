// Reconstructs a volume from a tilt series by weighted back-projection, one slab at a time.
