test "the picture has a panel for each tip, with faces, edges and misses" {
  svg = picture().text()
  expect svg.count("<polygon") == 3
  expect ["steelblue", "darkorange", "gray"].all(fill => svg.contains("fill='{fill}'"))
}
