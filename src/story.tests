import ./samples

test "the skid stops on the spot where the snap begins" (seed: u16) {
  entry = samples.entry(seed)
  (stopped, starting) = (staged(entry, :skid)[frames - 1], staged(entry, :snap)[0])
  expect stopped.size == starting.size
  for i, piece in stopped {
    expect (piece.shape.center() - starting[i].shape.center()).length() < 1e-6
  }
}
