import unicode

test "every line fits the page, with no stray spaces" (seed: Int) {
  for line in write(Story(seed)).lines() {
    expect unicode.display_width(line) <= prose.page_width
    expect line == line.trim_end()
  }
}

test "the napkin keeps the right avenue" (seed: Int) {
  tale = Story(seed)
  avenue = tale.town.avenues[tale.town.address.column]
  expect write(tale).contains("Avenida {avenue}, at the corner of ~")
}
