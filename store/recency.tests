type Frames = Int where 1 <= it <= 6

test "the oldest frame is the one at the front of a plain queue" (frames: Frames, picks: [u8]) {
  var recency = Recency(frames), queue = List.filled_by(frames, frame => frame)
  for pick in picks {
    frame = Int(pick) % frames
    recency.touch(frame)
    queue.retain(other => other != frame)
    queue.push(frame)
    expect recency.choose(_ => false) == queue[0]
  }
}

test "a released frame goes to the front of the queue" (frames: Frames, picks: [(u8, Bool)]) {
  var recency = Recency(frames), queue = List.filled_by(frames, frame => frame)
  for (pick, is_released) in picks {
    frame = Int(pick) % frames
    queue.retain(other => other != frame)
    if is_released {
      recency.release(frame)
      queue.insert(0, frame)
    } else {
      recency.touch(frame)
      queue.push(frame)
    }

    expect recency.choose(_ => is_released) == queue[0]
  }
}

test "the frame that was used last is never chosen" (frames: Frames, picks: [(u8, u8)]) {
  var recency = Recency(frames + 1)
  for (pick, wanted) in picks {
    used = Int(pick) % (frames + 1)
    recency.touch(used)
    chosen = recency.choose(frame => ((wanted >> frame) & 1) == 0)
    expect chosen != used
    recency.touch(chosen)
  }
}

test "a wanted frame outlasts the others, but not forever" {
  var recency = Recency(4), chosen = List<Int>()
  recency.touch(0)
  for _ in 0..60 {
    frame = recency.choose(other => other == 0)
    chosen.push(frame)
    recency.touch(frame)
  }

  expect chosen.find(0) == 3 * (most_reprieves + 1)
}

test "a wanted frame is taken in its turn if its reprieves were withheld, or have ended" {
  (before_use, after_use) = (each(ReprieveChange.all), each(ReprieveChange.all))
  var recency = Recency(4)
  recency.change_reprieves(before_use)
  for frame in 0..4 { recency.touch(frame) }
  recency.change_reprieves(after_use)

  is_spared = before_use is :grant | :end and after_use is :grant | :withhold
  expect recency.choose(frame => frame == 0) == if is_spared { 1 } else { 0 }
}
