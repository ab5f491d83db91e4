// Has every byte be learned from.
pub fn unsifted(all: Samples) -> Sifted {
  Sifted { all, kinds: List.filled(256, Lesson { thinned: none, reach: Size.largest() }) }
}
