// Dominant resource fair queueing for a processor, a disk and a graphics engine.

pub module
