# The stitches to cast on for each size of a sweater that's knitted in the round.
yarn = [yarn]
gauge = [yarn/{yarn}/gauge]

for size in 1 to [sizes] {
  width = [body/{size}/bust] + [ease]
  stitches = round_nearest(width * gauge / 100, [repeat])
  [table/{size}/cast_on] = stitches
  if stitches > 256 {
    [table/{size}/dart] = round_up(stitches / 20, 2)
  } else {
    [table/{size}/dart] = 0
  }
}
