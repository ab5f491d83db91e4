# Reviews

## 2027-01-08, at 3aa0e03

**No bug found.** I read the trainer and the coder, and tried these from a project that imports them:
- 10,000 drawn trainings, with kind offsets up to 255, budgets at and around each threshold, and
  messages around 8, 128, 255 and 510 bytes. They coded 1.2 million packets, with true starts, wrong
  ones and none, into outputs with no spare room. Each decoded exactly and grew by a byte at most.
- The same packets with a tag, after an export. Each was the untagged bytes after the tag, or stored.
  No model with another tag or none misread one, and falling back to the sender's always worked.
- Model files that were cut short, which were all refused, and 46,000 that loaded with a changed byte
  and a mended checksum. Those still coded exactly, and random datagrams didn't crash them.
- Training on noise, counters, floats, runs, thousands of tied contexts and 2.4 GB of samples, and
  from four threads at once. Nothing panicked, and the four models were the same.
- Releasing an importer that relies on proved.stet's rules about packets, bundles and tags.

### Known gaps, for the owner to decide
README.md or NOTES.md gives each of these but the last. The packets are 5,000 of bench/server.stet's,
and the times are from a shared machine with four cores.

1. **A tag doesn't catch damage.** With its last byte cut off, 3,756 tagged packets decoded to wrong
   bytes with no error. With one bit flipped, 4,385 did. The transport has to catch both.
2. **Nothing notices a tag that's used twice.** Of two models that both had the tag 5, one misread
   4,127 of the other's packets, just as with no tags. With the tags 5 and 6 it misread none.
3. **Training can take minutes with a budget beyond an L1 cache.** A million of the server's packets
   took 7 s at 32 KiB, 43 s at 128 KiB and 170 s at 256 KiB. Adding one sample of 65,507 bytes to a
   million of 8 bytes took training from 0.03 s to 0.5 s at 32 KiB, and to 33 s at 1 MiB.
4. **A model can compress worse with no warning.** With 300 samples, packets took 33.7 bytes at 8 KiB
   and 38.1 at 32 KiB. With 20,000 samples that had starts, packets sent without them took 35.7 bytes
   at 16 KiB, against 31.0 if the samples had none.
5. **A packet that doesn't compress has no tag,** which is the open question in NOTES.md. That was 9
   of the packets. Every model decoded them correctly, so I saw no harm.
6. **A budget below 0 or above 2^56 panics in the caller,** since it isn't a `Size`. So -1 doesn't give
   `BudgetTooSmall`, and `Int.max_value()` can't stand for "no limit".

## 2027-01-08, a second review, at 0e80b1b

**One bug, in training's time.** I found no wrong packet and no panic. The times are from a shared
machine with four cores, AVX-512 and an L1 data cache of 48 KiB.

### Bug: samples that repeat make training take up to two minutes, where seconds would do
**Input.** A server's capture has each broadcast once for every client. Here a snapshot is a kind and
40 floats, and goes to 32 clients. Build this with `stet build`, in a project that imports the package.

```stet
import net/packetcode { Trainer }
import random

fn main() {
  var rng = random.new(1), trainer = Trainer.new()
  for _ in 0..100_000 {
    var packet: List<u8> = [1]
    for _ in 0..40 { packet.put_le32(F32(100.0 * rng.normal()).bits()) }
    for _ in 0..32 { trainer.add(packet) }
  }

  Console.print("{trainer.train(48 * 1024).context_count()}")
}
```

**The right answer** is a model in about 3 s, which is what as many samples take if none repeats.
The copies add nothing to learn, the budget fits the nearest cache, and no sample is long. README.md
says that time grows with the contexts tried, but not that copies matter.

**What it did.** It took 114 s, and 111 s on a second run, and the model was no better. Two copies of
a few thousand samples are enough to show it. Sizes are means for 5,000 new packets.

| Samples | 16 KiB | 32 KiB | 48 KiB | Encoded size at 48 KiB |
|-|-|-|-|-|
| 100,000 snapshots, 32 times each | 3.1 s | 3.2 s | **114 s** | 133.57 bytes |
| The same, once each | | 0.2 s | 0.3 s | 133.57 bytes |
| 3,200,000 snapshots, once each | 3.2 s | 3.1 s | 3.1 s | 133.56 bytes |
| 3,000 snapshots, twice each | **3.2 s** | **14 s** | **40 s** | 134.98 bytes |
| The same, once each | 0.04 s | 0.07 s | 0.09 s | 133.63 bytes |
| 20,000 of bench/server.stet's packets, twice each | **6.5 s** | **22 s** | **44 s** | 29.49 bytes |
| The same, once each | 0.14 s | 0.3 s | 1.4 s | 29.83 bytes |

At 32 KiB or less, the longest that I saw was 23 s.

### What else I tried, where the first review didn't
- Every merge of 26 trainings, on 13 kinds of traffic at 4 and 6 KiB, in a copy with checks added.
  Each was the cheapest of all pairs, to 0.01 bit by an estimate of my own. No float bound was too
  high, even for the pairs that it ruled out.
- Real earlier versions, from before the tuning (39ec3ab) and before tags (4f4dc97). On 300 drawn
  trainings, their models, packets and answers to random datagrams had the same checksums as today's.
  So did the later one's with starts. Each refused the newer formats as unknown.
- A decoder of my own in Python, which read all four formats of file and 12,000 packets exactly.
- A caller built for Python, JavaScript and WebAssembly. All gave the same models and tagged bundles.
- Training again between samples, after refused bundles, after changing a copy of the trainer, and
  after a limit on time or memory had stopped it. The model was always the same.
- slow/limits.stet and slow/importers.sh, which the gate doesn't run. Both passed.

### More gaps, for the owner to decide
1. **A model of packets with a clock or a counter goes stale,** and README.md doesn't say so. I trained
   at 16 KiB on five minutes of 15-byte packets with a time and a sequence number. They took 5.6 bytes,
   and the same traffic a day later took 10.0. Measuring on part of the same capture could hide that.
2. **One stray long sample costs tables too,** though README.md only warns of the time. Adding 1,200
   bytes of noise to 100,000 of the demo's packets left 11 tables of 13 at 16 KiB, and new packets
   took 11.05 bytes in place of 10.78.
