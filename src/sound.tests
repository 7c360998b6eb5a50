test "a tick is silent exactly when no flap fell" {
  clatter = [0, 1, 0, 40, 0]
  var wav = List<u8>()
  write_wav(clatter, piece => wav.extend(piece))
  expect wav.size == 44 + 5 * 2400 and wav.le32(40) == 5 * 2400
  for tick, pcm in wav[44..].chunks(2400) {
    expect pcm.all(byte => byte == 0) == (clatter[tick] == 0)
  }
}

test "a sound that a WAV file can't hold is refused" {
  expect header(1_789_569).size == header_bytes
  expect header(1_789_570) fails TooLong {}
}
