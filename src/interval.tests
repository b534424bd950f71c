// The proofs say that no value is left out. These say that the bounds are tight enough to be
// useful.
test apply {
  :add, between(0, 9), exactly(100)        => between(100, 109)
  :add, between(0, 0x7fffffff), exactly(1) => any_word
  :sub, exactly(9), between(0, 4)          => between(5, 9)
  :mul, between(1, 3), between(2, 8)       => between(2, 24)
  :div, between(-9, 99), exactly(10)       => between(0, 9)
  :rem, between(0, 99), exactly(10)        => between(0, 9)
  :rem, any_word, exactly(10)              => between(-9, 9)
  :bit_and, any_word, exactly(63)          => between(0, 63)
  :bit_or, between(0, 48), between(0, 15)  => between(0, 63)
  :shl, between(-1, 3), exactly(4)         => between(-16, 48)
  :shr, between(0, 4095), exactly(8)       => between(0, 15)
  :shr, any_word, exactly(28)              => between(0, 15)
  :sar, any_word, exactly(28)              => between(-8, 7)
}

test assume {
  :lt, between(0, 99), exactly(10) => (between(0, 9), exactly(10))
  :ge, exactly(10), between(0, 99) => (exactly(10), between(0, 10))
  :ne, between(0, 10), exactly(10) => (between(0, 9), exactly(10))
  :ltu, any_word, exactly(10)      => (between(0, 9), exactly(10))
  :eq, between(0, 9), exactly(10)  => none
}

test Interval.addresses {
  between(-4, -1)         => between(65_532, 65_535)
  between(65_536, 65_540) => between(0, 4)
  between(-1, 0)          => any_address
}
