# Notes

## Open questions about the spec
None.

## Rules that must always hold
A bundle is a packet too, so these hold for it whatever valid starts I gave.

1. A packet decodes to exactly what was sent, whichever other packets were lost or reordered.
2. Any packet can be encoded, even one unlike all the samples, and it grows by one byte at most.
3. A model never takes more memory than the budget that I gave. Training fails for the budget exactly
   when it's under the minimum.
4. Encoding and decoding never allocate.
5. Of all the pairs of clusters, each merge joins the one that adds the fewest estimated bits.
6. Nothing that arrives from the network or in a model's file can crash my program, and nor can any
   budget that I pass.
7. A model that I export and load again codes every packet as the original does.
8. With the same model, giving starts never makes an encoded packet longer.
9. If two models have different tags, or only one has a tag, neither ever decodes a packet that the
   other encoded to wrong bytes.
10. Within README.md's limits on copies, if every packet of a capture goes to the same number of
    clients, the model is about as good as with one of each, whatever its kinds' sizes and contents.

## Other rules

### Training
- The same samples, in the same order and with the same budget, always give the same model.
- Training with no samples succeeds, and its model adds a byte to every packet.
- A sample with no starts teaches its kind's bytes and size for bundles too.
- The trainer doesn't check that starts pay before it makes use of them.

### Copies and strays
- A bundle's messages are judged to be copies or strays one at a time, by their own kinds. Each counts
  as a sample in deciding what's common, but the bundle is one sample toward the 2,500 that allow a stray.
- In a kind that has copies, the samples that repeat by chance are thinned by as much as its broadcasts,
  to keep their share.
- Bytes that aren't copies, such as a header's or a short body's, are judged as a broadcast's if over
  two thirds of their counts are multiples of the median number of clients of a kind that has copies.
- A copy counts as if it were just like the one that's kept, so its own sequence number isn't learned.
- If a kind's broadcasts go to different numbers of clients, each counts for a number between its own
  and their mean. That's halfway in a kind of 512 different packets, and nearer its own with more.
- A stray's kind and size are still counted.

### Packets and saved models
- A packet that's too short to have a kind is still encoded. An empty one takes one byte.
- A message takes the same bits wherever it is in a bundle.
- `decode` accepts any bytes that have one meaning, even if `encode` would have written them shorter.
- A `decode` that fails may have written to its output, unless it says the packet is another model's.
- A model that ignores starts refuses, as malformed, a bundle that another model coded by its starts.
- A tagged model decodes what follows its tag as an untagged model would, even a stored packet. No bytes
  at all, or the tag alone, are malformed.
- A model that's loaded isn't held to any budget.
