# Notes

## Open questions about the spec
- **Where does a packet's kind come from?** A packet has to decode on its own, so the kind is taken
  to be one of its bytes: the first, unless the trainer is given another offset.
- **Does the budget cover only the Huffman tables?** It's taken to cover the whole model, since the
  map from contexts to tables has to be in the cache too. A full map wouldn't fit (16 kinds of 64
  bytes would need 256 KiB). So before clustering, the trainer decides which contexts to tell apart:
  the busiest positions, and at each one the bits of the preceding byte that predict best. The rule
  about merges is taken to be about the clustering that follows.
- **Does the budget cover the allocator's overhead?** It's taken not to. An allocator may round a
  model's three lists up, but that room is never read, so it takes none of the cache. With it, a
  model for a budget of 16,384 bytes was measured to take about 18,800 of a process's memory.
- **Should merging go on once the tables fit?** It's taken to stop there, as the spec says. With few
  samples, fewer tables would code new packets better. Finding that out would mean holding back some
  of the samples, and would change the models that today's samples give.
- **Which pairs are candidates for a merge?** Every pair of clusters.

## Rules that must always hold
1. A packet decodes to exactly what was sent, whichever other packets were lost or reordered.
2. Any packet can be encoded, even one unlike all the samples, and it grows by one byte at most.
3. A model never takes more memory than the budget that I gave.
4. Encoding and decoding never allocate.
5. Each merge joins the pair of clusters that adds the fewest estimated bits.
6. Nothing that arrives from the network, or in a model's file, can crash my program.
7. A model that I export and load again codes every packet as the original does.

## Other rules
- The same samples, in the same order and with the same budget, always give the same model.
- Training with no samples succeeds, and its model adds a byte to every packet.
- A packet that's too short to have a kind is still encoded. An empty one takes one byte.
- `decode` accepts any bytes that have one meaning, even if `encode` would have written them shorter.
- A `decode` that fails may have written to its output.
- A trained model has at most 256 tables and 65,536 contexts, so a huge budget isn't all used.
- A model that's loaded isn't held to any budget. It takes less than four times its file's size.
