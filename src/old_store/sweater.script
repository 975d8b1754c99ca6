# Every part of the language, in formulas that would notice if their inputs changed places.
yarn = [yarn]
gauge = [yarn/{yarn}/gauge]
drop = [front] - [back]
[table/drop] = -drop * 2 + 100 / 7 / 2 - 10 - 3

for size in [first] to [last] {
  if exists [override/{size}] and [override/{size}] > 0 {
    stitches = [override/{size}]
  } else if size == 1 or not [bust/{size}] >= 900 and yarn != 1 {
    stitches = round_down([bust/{size}] * gauge / 100, [repeat])
  } else {
    stitches = round_nearest(([bust/{size}] + [ease]) * gauge / 100, [repeat])
  }

  [table/{size}/cast_on] = stitches
  if stitches > 256 { [table/{size}/dart] = round_up(stitches / 20, 2) }
  for side in -1 to 0 {
    [table/{size}/edge/{side}] = max(min(stitches, [table/{size}/cast_on] - size), side) % 7 + side
  }
}

[table/ease] = [ease] / 4 + [ease] % 4 * 100 + (drop < 0) * 1000 + (drop <= 30 and 5) * 10000
