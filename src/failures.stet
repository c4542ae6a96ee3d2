// The reasons why spans can't be placed. An `index` is a position in the caller's list, from 0.

import ./span { Length, Span }

// The first span that's too long for every stretch. `longest` is 0 if there are no stretches.
pub data TooLong { index: Size, length: Length, longest: Int }

// The first span that isn't wholly inside one stretch.
pub data OffGround { index: Size }

// The spans in this stretch overlap each other, and are too long in all to be pulled apart there.
pub data Overfull { stretch: Span }

// The spans are longer in all than the stretches are, so no number of retries would help.
pub data NoRoom { needed: i128, available: i128 }

// How many more attempts may follow the first.
pub type Retries = Int where it >= 0

// Every attempt left some span without room. A layout may still exist.
pub data RetriesExhausted { retries: Retries }

// The indexes of two observed spans that overlap each other, as no relocated spans ever do.
pub data Overlapping { first: Size, second: Size }

TooLong is Shown {
  fn text(self) -> Text {
    "span {@index} is too long for every stretch: its length is {@length}, and the longest is {@longest}"
  }
}

OffGround is Shown {
  fn text(self) -> Text { "span {@index} isn't wholly inside one stretch" }
}

Overfull is Shown {
  fn text(self) -> Text {
    "the spans in {@stretch.start}..{@stretch.end} on track {@stretch.track} can't all fit there without overlap"
  }
}

NoRoom is Shown {
  fn text(self) -> Text {
    "the spans need {@needed} units, and the stretches have {@available}"
  }
}

RetriesExhausted is Shown {
  fn text(self) -> Text {
    "no layout was found in one attempt and {@retries.with_noun("retry", "retries")}, though one may exist"
  }
}

Overlapping is Shown {
  fn text(self) -> Text {
    "spans {@first} and {@second} overlap each other, so merge them first"
  }
}
