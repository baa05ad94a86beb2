test hesitation {
  0    => :on_time
  1    => :a_moment
  6    => :a_moment
  7    => :unsure
  13   => :unsure
  14   => :far_behind
  none => :waiting
}

test "no two colors in the legend are alike" {
  colors = Hesitation.all.map(level => level.color) + [mistake]
  expect colors.all(color => colors.count(other => other == color) == 1)
}
