// Keeps the frames in the order of their last use, as a doubly linked ring.

import ./tally

// A frame that's still wanted gets a reprieve, which means that it's passed over. It gets this many
// for each use, and is then taken anyway. In trials, 8 to 40 did about equally well.
const most_reprieves = 16

// Reprieves may crowd out the pages that a read needs, so the read can change them.
pub type ReprieveChange =
  // From now on, a frame gets them when it's used.
  | grant
  // From now on it doesn't, but it keeps those that it has.
  | withhold
  // No frame keeps those that it has.
  | end
  | withhold_and_end

type Link { older: Int, newer: Int }

// The ring is closed, so the newest frame is the one that's "older" than the oldest.
pub type Recency {
  links: List<Link>,
  oldest: Int,
  reprieves: List<Size>,
  // How many a frame gets when it's used.
  new_reprieves: Size = most_reprieves,
  // Those from this time or earlier have ended.
  reprieves_ended: Int = 0,
  // The clock ticks for each use of a frame, and each frame has the time of its last one.
  pub readonly clock: Int = 0,
  last_uses: List<Int>,
  // Each frame's place in the queue, where the oldest is at 0.
  places: ProofOnly<List<Int>>,
}
  claim @reprieves.size == @links.size and @places.size == @links.size
  claim @last_uses.size == @links.size
  claim 0 <= @oldest < @links.size and @places[@oldest] == 0
  // No two frames have one place, and the links lead to the places on either side.
  claim every frame in 0..@links.size, other in 0..@links.size {
    if @places[frame] == @places[other] { frame == other }
  }
  claim every frame, link in @links {
    0 <= @places[frame] < @links.size
      and 0 <= link.older < @links.size
      and 0 <= link.newer < @links.size
      and @places[link.older]
        == (if @places[frame] == 0 { @links.size } else { @places[frame] }) - 1
      and @places[link.newer]
        == if @places[frame] == @links.size - 1 { 0 } else { @places[frame] + 1 }
  }
  claim every method { @frame_count() == (old self).frame_count() }

pub fn Recency.frame_count(self) -> Size { @links.size }

pub spec fn Recency.is_newest(self, frame: Int) -> Bool { @places.get(frame) == @links.size - 1 }

pub fn Recency.new(frames: Size) -> Recency {
  require frames > 0
  claim result.frame_count() == frames

  links = List.filled_by(frames, frame => Link {
    older: (frame + frames - 1) % frames,
    newer: (frame + 1) % frames,
  })

  Recency {
    links,
    oldest: 0,
    reprieves: List<Size>.filled(frames, 0),
    last_uses: List.filled(frames, 0),
    places: proof_only(range_list(0, frames)),
  }
}

// Notes that a frame has just been used.
pub fn Recency.touch(edit self, frame: Int) {
  proved require 0 <= frame < @frame_count()
  claim @is_newest(frame)

  @reprieves[frame] = @new_reprieves
  tally.add(edit @clock, 1)
  @last_uses[frame] = @clock
  @make_newest(frame)
}

pub fn Recency.is_oldest_unused_since(self, time: Int) -> Bool { @last_uses[@oldest] <= time }

// Notes that a frame is free, which makes it the next to be chosen.
pub fn Recency.release(edit self, frame: Int) {
  require 0 <= frame < @frame_count()

  // Turning the ring by one place makes the newest frame the oldest.
  @make_newest(frame)
  @places = proof_only(@places.map(place => if place == @links.size - 1 { 0 } else { place + 1 }))
  @oldest = frame
  @reprieves[frame] = 0
}

pub inline fn Recency.change_reprieves(edit self, change: ReprieveChange) {
  match change {
    :grant => @new_reprieves = most_reprieves
    :withhold => @new_reprieves = 0
    :end => @reprieves_ended = @clock
    :withhold_and_end => (@new_reprieves, @reprieves_ended) = (0, @clock)
  }
}

// Chooses a frame to reuse. It's the oldest, except that those that are still wanted go to the back
// of the queue. Fewer than half can do so at once, so the frame that was used last is never chosen,
// unless it's the only one.
pub fn Recency.choose(edit self, is_wanted: fn(Int) -> Bool) -> Int {
  claim 0 <= result < @frame_count()
  claim if @frame_count() > 1 { not (old self).is_newest(result) }

  spec newest = @links[@oldest].older
  for passed in 0..(@links.size - 1) / 2 {
    invariant @links.size == old @links.size and @places[newest] == @links.size - 1 - passed

    has_reprieve = @reprieves[@oldest] > 0 and @last_uses[@oldest] > @reprieves_ended
    if not has_reprieve or not is_wanted(@oldest) { break }
    @reprieves[@oldest] -= 1
    @make_newest(@oldest)
  }

  @oldest
}

fn Recency.make_newest(edit self, frame: Int) {
  require 0 <= frame < @frame_count()
  claim every other, place in old @places {
    @places[other] == place_after(place, (old @places)[frame], @links.size)
  }

  newest = @links[@oldest].older
  if frame == newest { return }

  Link { older, newer } = @links[frame]
  @places = proof_only(@places.map(place => place_after(place, @places[frame], @links.size)))
  if frame == @oldest {
    @oldest = newer
    return
  }

  @links[older].newer = newer
  @links[newer].older = older
  @links[frame] = Link { older: newest, newer: @oldest }
  @links[newest].newer = frame
  @links[@oldest].older = frame
}

// Where a frame goes when the one at place `moved` goes to the back of the queue.
spec fn place_after(place: Int, moved: Int, frames: Int) -> Int {
  if place == moved { frames - 1 } else if place > moved { place - 1 } else { place }
}
