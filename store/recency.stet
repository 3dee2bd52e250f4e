// Keeps the frames in the order of their last use, as a doubly linked ring.

// A frame that's still wanted is passed over this many times before it's taken anyway. In trials,
// 8 to 40 did about equally well.
const most_reprieves = 16

type Link { older: Int, newer: Int }

// The ring is closed, so the newest frame is the one that's "older" than the oldest.
pub type Recency { links: List<Link>, oldest: Int, reprieves: List<Int> }

pub fn Recency.new(frames: Size) -> Recency {
  require frames > 0

  links = List.filled_by(frames, frame => Link {
    older: (frame + frames - 1) % frames,
    newer: (frame + 1) % frames,
  })

  Recency { links, oldest: 0, reprieves: List.filled(frames, 0) }
}

// Notes that a frame has just been used.
pub fn Recency.touch(edit self, frame: Int) {
  @reprieves[frame] = most_reprieves
  @make_newest(frame)
}

// Chooses a frame to reuse. It's the oldest, except that those that are still wanted go to the back
// of the queue. Fewer than half can do so at once, so the frame that was used last is never chosen,
// unless it's the only one.
pub fn Recency.choose(edit self, is_wanted: fn(Int) -> Bool) -> Int {
  for _ in 0..(@links.size - 1) / 2 {
    if @reprieves[@oldest] == 0 or not is_wanted(@oldest) { break }
    @reprieves[@oldest] -= 1
    @make_newest(@oldest)
  }

  @oldest
}

fn Recency.make_newest(edit self, frame: Int) {
  newest = @links[@oldest].older
  if frame == newest { return }

  Link { older, newer } = @links[frame]
  if frame == @oldest {
    @oldest = newer
    return
  }

  @links[older].newer = newer
  @links[newer].older = older
  @links[frame] = Link { older: newest, newer: @oldest }
  @links[newest].newer = frame
  @links[@oldest].older = frame
}
