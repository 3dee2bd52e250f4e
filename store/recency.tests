type Frames = Int where 1 <= it <= 6

test "the oldest frame is the one at the front of a plain queue" (frames: Frames, picks: [u8]) {
  var recency = Recency(frames), queue = List.filled_by(frames, frame => frame)
  for pick in picks {
    frame = Int(pick) % frames
    recency.touch(frame)
    queue.retain(other => other != frame)
    queue.push(frame)
    expect recency.oldest == queue[0]
  }
}
