# Notes

## Open questions about the spec
- **When does a model make use of starts?** It's taken to whenever a sample had any, and the budget
  is at least 261 bytes over the smallest, which is what the messages' sizes take. A smaller budget
  has room for just one table, so starts couldn't help. Its model ignores them, and is exported in
  the first format. The trainer doesn't check that starts pay, so one sample with a start is enough
  to give a model that old receivers refuse.

## Rules that must always hold
1. A packet decodes to exactly what was sent, whichever other packets were lost or reordered.
2. Any packet can be encoded, even one unlike all the samples, and it grows by one byte at most.
3. A model never takes more memory than the budget that I gave.
4. Encoding and decoding never allocate.
5. Each merge joins the pair of clusters that adds the fewest estimated bits.
6. Nothing that arrives from the network, or in a model's file, can crash my program.
7. A model that I export and load again codes every packet as the original does.
8. A bundle decodes on its own to exactly the bytes that were sent, whatever valid starts I gave.
   The rules above hold for bundles too.
9. With the same model, giving starts never makes an encoded packet longer.

## Other rules
- The budget covers the whole model, with its map from contexts to tables and what it learns about
  bundles. It leaves out the allocator's overhead.
- Every pair of clusters is a candidate for a merge, and merging stops once the tables fit.
- The same samples, in the same order and with the same budget, always give the same model.
- Training with no samples succeeds, and its model adds a byte to every packet.
- A packet that's too short to have a kind is still encoded. An empty one takes one byte.
- `decode` accepts any bytes that have one meaning, even if `encode` would have written them shorter.
- A `decode` that fails may have written to its output.
- A trained model has at most 256 tables and 65,536 contexts, so a huge budget isn't all used.
- A model that's loaded isn't held to any budget. It takes less than four times its file's size.
- Starts have to rise strictly, and each has to be above the kind's offset and below the packet's
  size. Any others are refused, whatever the model, and leave the trainer or the output as it was.
- A packet with no starts, or an empty list of them, is one message. As a sample, it teaches its
  kind's bytes and size for bundles too.
- A message takes the same bits wherever it is in a bundle.
- If starts wouldn't make a packet shorter, it's encoded just as it is without them.
- A trainer that was given no starts exports the first format. Such a model ignores valid starts, and
  refuses a bundle that another model coded by its starts as malformed.
- On bench/server.stet's traffic, at 16 and 32 KiB, packets with starts take at most 3% more than
  their messages do when those are trained and encoded singly.
