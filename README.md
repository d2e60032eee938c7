# drfq

Dominant resource fair queueing for a processor, a disk and a graphics engine, as a Stet package.
