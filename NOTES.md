# Notes

## Open questions about the spec
None.

## Rules that must always hold
1. A packet decodes to exactly what was sent, whichever other packets were lost or reordered.
2. Any packet can be encoded, even one unlike all the samples, and it grows by one byte at most.
3. A model never takes more memory than the budget that I gave.
4. Encoding and decoding never allocate.
5. Each merge joins the pair of clusters that adds the fewest estimated bits.
6. Nothing that arrives from the network, or in a model's file, can crash my program.
7. A model that I export and load again codes every packet as the original does.
8. A bundle decodes on its own to exactly the bytes that were sent, whatever valid starts I gave.
   The rules above hold for bundles too.
9. With the same model, giving starts never makes an encoded packet longer.
10. If two models have different tags, or only one has a tag, neither ever decodes a packet that the
    other encoded to wrong bytes.
11. No budget that I can pass crashes my program. Training fails for the budget exactly when it's
    under the minimum.
12. Within README.md's limits on copies, if every packet of a capture goes to the same number of
    clients, the model is about as good as with one of each, whatever its kinds' sizes and contents.

## Other rules
- The budget covers the whole model, with its map from contexts to tables and what it learns about
  bundles. It leaves out the allocator's overhead.
- Every pair of clusters is a candidate for a merge, and merging stops once the tables fit.
- The same samples, in the same order and with the same budget, always give the same model.
- A bundle's messages are judged to be copies one at a time, by their own kinds, and each counts as a
  sample in deciding what's common.
- In a kind that has copies, the samples that repeat by chance are thinned by as much, to keep their
  share. So are the common ones, if some other packet is seen at least half as often as they need be,
  or if their count is a multiple of the kind's usual number of clients. What's kept counts for the rest.
- Bytes that aren't copies, such as a header's or a short body's, are judged as a broadcast's if over
  two thirds of their counts are multiples of the median number of clients of a kind that has copies.
- A copy counts as if it were just like the one that's kept, so its own sequence number isn't learned.
- If a kind's broadcasts go to different numbers of clients, each counts for a number between its own
  and their mean. That's halfway in a kind of 512 different packets, and nearer its own with more.
- Fixed commands that share a kind with broadcasts get the codes that suit the whole mix, so they take
  more than they would with a kind of their own.
- A bundle's messages are judged to be strays singly too, but a bundle is one sample toward the 2,500
  that allow a stray. A stray's kind and size are still counted.
- Training with no samples succeeds, and its model adds a byte to every packet.
- A packet that's too short to have a kind is still encoded. An empty one takes one byte.
- `decode` accepts any bytes that have one meaning, even if `encode` would have written them shorter.
- A `decode` that fails may have written to its output, unless it says the packet is another model's.
- A trained model has at most 256 tables and 65,536 contexts, so a huge budget isn't all used.
- A model that's loaded isn't held to any budget. It takes less than four times its file's size.
- Starts have to rise strictly, and each has to be above the kind's offset and below the packet's
  size. Any others are refused, whatever the model, and leave the trainer or the output as it was.
- A packet with no starts, or an empty list of them, is one message. As a sample, it teaches its
  kind's bytes and size for bundles too.
- A message takes the same bits wherever it is in a bundle.
- If starts wouldn't make a packet shorter, it's encoded just as it is without them. That's judged
  before any tag is added, so a tagged bundle can be as long as the stored packet.
- A model makes use of starts whenever a sample had any and the budget is at least 261 bytes over the
  smallest. The trainer doesn't check that they pay.
- A trainer that was given no starts exports the first format. Such a model ignores valid starts, and
  refuses a bundle that another model coded by its starts as malformed.
- On bench/server.stet's traffic, at 16 and 32 KiB, packets with starts take at most 3% more than
  their messages do when those are trained and encoded singly.
- A tag is from 1 to 63. Any other is refused, even if the budget is too small as well. A tag changes
  nothing about what's learned, the model's memory or the smallest budget.
- A tagged model writes its tag and then what it would have without one, unless the packet is stored.
  A packet that doesn't compress carries no tag, so that it grows by just one byte.
- A tagged model refuses a packet as another model's if its first byte is neither the tag nor zero,
  however small the output is. It decodes what follows its tag as an untagged model would, even a
  stored packet. No bytes at all, or the tag alone, are malformed.
- A tag is exported and loaded with its model, in a format that earlier versions refuse as unknown.
