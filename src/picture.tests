test "a walk is drawn through each corner that it passes" {
  start = Corner { column: 0, row: 0 }
  walk = streets.shortest_walk(start, Corner { column: 1, row: 1 })
  steps = walk.strides.map(stride => Step { stride, minute: 0, jam: none })
  expect walk_line(town.plain_town(), steps, 1, 3).text().contains("d=\"M190 220L340 220L340 370\"")
}

test "the picture names every street and everyone who was sung to" {
  tale = Story(each(0..20))
  svg = draw(tale)
  for name in tale.town.avenues + tale.town.calles { expect svg.contains(">{name}<") }
  for helper in tale.night.crowd.helpers { expect svg.contains("{helper.title}<") }
  expect svg.contains("{tale.commission.sweetheart.name}<")
}
