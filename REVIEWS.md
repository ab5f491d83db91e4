# Reviews

## 2027-01-08, at 3aa0e03

**No bug found.** I read the trainer and the coder, and tried these from a project that imports them:
- 10,000 drawn trainings, with kind offsets up to 255, budgets at and around each threshold, and
  messages around 8, 128, 255 and 510 bytes. They coded 1.2 million packets, with true starts, wrong
  ones and none, into outputs with no spare room. Each decoded exactly and grew by a byte at most.
- The same packets with a tag, after an export. Each was the untagged bytes after the tag, or stored.
  No model with another tag or none misread one, and falling back to the sender's always worked.
- Model files that were cut short, which were all refused, and 46,000 that loaded with a changed byte
  and a mended checksum. Those still coded exactly, and random datagrams didn't crash them.
- Training on noise, counters, floats, runs, thousands of tied contexts and 2.4 GB of samples, and
  from four threads at once. Nothing panicked, and the four models were the same.
- Releasing an importer that relies on proved.stet's rules about packets, bundles and tags.

### Known gaps, for the owner to decide
README.md or NOTES.md gives each of these but the last. The packets are 5,000 of bench/server.stet's,
and the times are from a shared machine with four cores.

1. **A tag doesn't catch damage.** With its last byte cut off, 3,756 tagged packets decoded to wrong
   bytes with no error. With one bit flipped, 4,385 did. The transport has to catch both.
2. **Nothing notices a tag that's used twice.** Of two models that both had the tag 5, one misread
   4,127 of the other's packets, just as with no tags. With the tags 5 and 6 it misread none.
3. **Training can take minutes with a budget beyond an L1 cache.** A million of the server's packets
   took 7 s at 32 KiB, 43 s at 128 KiB and 170 s at 256 KiB. Adding one sample of 65,507 bytes to a
   million of 8 bytes took training from 0.03 s to 0.5 s at 32 KiB, and to 33 s at 1 MiB.
4. **A model can compress worse with no warning.** With 300 samples, packets took 33.7 bytes at 8 KiB
   and 38.1 at 32 KiB. With 20,000 samples that had starts, packets sent without them took 35.7 bytes
   at 16 KiB, against 31.0 if the samples had none.
5. **A packet that doesn't compress has no tag,** which is the open question in NOTES.md. That was 9
   of the packets. Every model decoded them correctly, so I saw no harm.
6. **A budget below 0 or above 2^56 panics in the caller,** since it isn't a `Size`. So -1 doesn't give
   `BudgetTooSmall`, and `Int.max_value()` can't stand for "no limit".
