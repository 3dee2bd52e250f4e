// Keeps the frames in the order of their last use, as a doubly linked ring.

type Link { older: Int, newer: Int }

// The ring is closed, so the newest frame is the one that's "older" than the oldest.
pub type Recency { links: List<Link>, pub readonly oldest: Int }

pub fn Recency.new(frames: Size) -> Recency {
  require frames > 0

  links = List.filled_by(frames, frame => Link {
    older: (frame + frames - 1) % frames,
    newer: (frame + 1) % frames,
  })

  Recency { links, oldest: 0 }
}

// Makes a frame the newest.
pub fn Recency.touch(edit self, frame: Int) {
  newest = @links[@oldest].older
  if frame == newest { return }

  Link { older, newer } = @links[frame]
  if frame == @oldest {
    @oldest = newer
    return
  }

  @links[older].newer = newer
  @links[newer].older = older
  @links[frame] = Link { older: newest, newer: @oldest }
  @links[newest].newer = frame
  @links[@oldest].older = frame
}
