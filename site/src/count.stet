// A number of stitches or rounds that depends on how many times a repeat is worked. Knitters say
// "a multiple of 8, plus 2".
pub data Count { per_repeat: Int, extra: Int }

pub fn Count.at(self, repeats: Int) -> Int { @per_repeat * repeats + @extra }

pub fn Count.minus(self, other: Count) -> Count {
  Count { per_repeat: @per_repeat - other.per_repeat, extra: @extra - other.extra }
}

pub fn Count.is_zero(self) -> Bool { @per_repeat == 0 and @extra == 0 }
