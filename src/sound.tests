test "a tick is silent exactly when no flap fell" {
  clatter = [0, 1, 0, 40, 0]
  var recording = Recording.new(), wav = List<u8>()
  for flaps in clatter { recording.add_tick(flaps) }
  recording.write_wav(piece => wav.extend(piece))
  expect wav.size == 44 + 5 * 2400 and wav.le32(40) == 5 * 2400
  for tick, pcm in wav[44..].chunks(2400) {
    expect pcm.all(byte => byte == 0) == (clatter[tick] == 0)
  }
}

test "a sound that a WAV file can't hold is refused" {
  var recording = Recording { clatter: List.filled(1_789_568, 0) }
  recording.add_tick(0)
  expect header(recording.clatter.size).le32(40) == 1_789_569 * 2400
  expect recording.add_tick(0) fails TooLong {}
}
