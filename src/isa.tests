const lowest = i32.min_value()
const highest = i32.max_value()

test Operation.apply {
  :add, highest, 1     => lowest
  :sub, 3, 5           => -2
  :mul, 65_536, 65_537 => 65_536
  :div, -7, 2          => -3
  :div, 7, 0           => -1
  :div, lowest, -1     => lowest
  :rem, -7, 2          => -1
  :rem, 7, 0           => 7
  :rem, lowest, -1     => 0
  :bit_and, 12, 10     => 8
  :bit_or, 12, 10      => 14
  :bit_xor, 12, 10     => 6
  :shl, 3, 31          => lowest
  :shl, 3, 33          => 6
  :shr, -1, 28         => 15
  :sar, -16, 2         => -4
}

test Condition.holds {
  :eq, 4, 4   => true
  :ne, 4, 4   => false
  :lt, -1, 0  => true
  :lt, 4, 4   => false
  :ge, 4, 4   => true
  :ltu, -1, 0 => false
  :ltu, 4, 4  => false
  :geu, -1, 0 => true
}
