# healheap
A relocating garbage collector for a simulated heap, as SPEC.md describes.
