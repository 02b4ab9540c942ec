// A course's rules: how many keys a box holds, when it splits, and which key moves up.

// When a box splits.
pub type Timing =
  | overflow  // after it gets one key too many
  | early     // when an insertion finds it full on the way down
  | either    // each step may use either method

// Which key of a splitting box may move up.
pub type Promotion =
  | middle  // the middle key, or either of two
  | lower   // the middle key, or the smaller of two
  | upper   // the middle key, or the larger of two
  | any     // any key that leaves both halves enough keys

pub data Course { max_keys: Int, min_keys: Int, timing: Timing, promotion: Promotion }
  where 2 <= max_keys, 1 <= min_keys <= smaller_half(max_keys, timing)

// The number of keys in the smaller half of an even split. No course can ask more of every box.
pub fn smaller_half(max_keys: Int, timing: Timing) -> Int {
  require max_keys >= 2

  if timing is :overflow { max_keys / 2 } else { (max_keys - 1) / 2 }
}

// Whether a split may leave `left` keys in one box and `right` in the other.
pub spec fn Course.allows(self, left: Int, right: Int) -> Bool {
  left >= @min_keys and right >= @min_keys and match @promotion {
    :middle => -1 <= left - right <= 1
    :lower => right == left or right == left + 1
    :upper => left == right or left == right + 1
    :any => true
  }
}

// The positions in a splitting box from which a key may move up, with both ends included.
pub data Cuts { first: Int, last: Int }

pub fn Course.cuts(self, key_count: Size) -> Cuts {
  require key_count > 2 * @min_keys
  claim result.first <= result.last
  claim every cut: Int {
    (result.first <= cut <= result.last) == @allows(cut, key_count - 1 - cut)
  }

  lower = (key_count - 1) / 2
  upper = key_count / 2
  match @promotion {
    :middle => Cuts { first: lower, last: upper }
    :lower => Cuts { first: lower, last: lower }
    :upper => Cuts { first: upper, last: upper }
    :any => Cuts { first: @min_keys, last: key_count - 1 - @min_keys }
  }
}
