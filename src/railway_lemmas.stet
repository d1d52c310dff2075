// Why lifting and passing don't spoil a later `undo`.
part of railway

proof fn retraces_after_lift(track: [Laid], bow: [Rail]) {
  require track.size > 0 and retraces(track, bow)
  claim retraces(track[1..], bow)
  decreases track.size

  if track.size > 1 {
    last = track[track.size - 1]
    retraces_after_lift(
      track[..track.size - 1],
      bow[..last.bow_index] + [last.rail] + bow[last.bow_index..],
    )
  }
}

proof fn retraces_after_pass(track: [Laid], bow: [Rail], rail: Rail) {
  require retraces(track, bow)
  claim retraces(track, bow + [rail])
  decreases track.size

  if track.last() is some(last) {
    at = last.bow_index
    retraces_after_pass(track[..track.size - 1], bow[..at] + [last.rail] + bow[at..], rail)
  }
}
