import codec

test "a file is a header and then the samples, low byte first" {
  expect codec.hex(encode([0.0, 0.5, -1.0]))
    == [
      "52494646", "2a000000", "57415645",  // RIFF, 42 more bytes, WAVE
      "666d7420", "10000000", "01000100", "22560000", "44ac0000", "02001000",
      "64617461", "06000000", "0000", "0040", "0180",
    ].join("")
}
