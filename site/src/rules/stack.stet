// Focus stacking, which makes one sharp picture out of many frames.
import ./optics { Depth }
import ./picture { Picture }
import ./sharpness { sharpness_of }

// What the eyepiece showed at one focus, and how sharp each pixel of it is.
pub data Frame { focus: Depth, pixels: List<u32>, sharpness: List<i32> }
  where pixels.size == sharpness.size

pub fn Frame.new(picture: Picture, focus: Depth) -> Frame {
  Frame { focus, pixels: picture.pixels(), sharpness: sharpness_of(picture) }
}

// Only the best of each pixel is kept. `sources` says which frame that came from, and `depths` has
// each frame's focus. `captured` is every frame that was ever added, and exists only for the proof.
pub type Stack {
  pub readonly pixels: List<u32>,
  pub readonly sources: List<u8>,
  pub readonly depths: List<Depth>,
  sharpness: List<i32>,
  pub readonly captured: ProofOnly<List<Frame>>,
}
  claim @sources.size == @pixels.size and @sharpness.size == @pixels.size
  claim @depths.size == @captured.size
  claim every index, frame in @captured {
    frame.focus == @depths[index] and frame.pixels.size == @pixels.size
  }
  // Each pixel is copied from the same place in a frame that was captured.
  claim every at, source in @sources {
    source < @captured.size
      and @pixels[at] == @captured[source].pixels[at]
      and @sharpness[at] == @captured[source].sharpness[at]
  }
  // No frame that was captured is sharper there.
  claim every frame in @captured {
    every at in 0..@pixels.size { frame.sharpness[at] <= @sharpness[at] }
  }

pub fn Stack.new(first: Frame) -> Stack {
  claim result.captured == [first]
  claim result.pixels == first.pixels and result.depths == [first.focus]

  Stack {
    pixels: first.pixels,
    sources: List.filled(first.pixels.size, u8(0)),
    depths: [first.focus],
    sharpness: first.sharpness,
    captured: proof_only([first]),
  }
}

pub fn Stack.add(edit self, frame: Frame) {
  require frame.pixels.size == @pixels.size
  claim @captured == old @captured + [frame]
  claim @depths == old @depths + [frame.focus]

  // Sweeping on can't spoil a portrait, since a pixel only changes to a sharper one.
  claim every at in 0..@pixels.size {
    @pixels[at] == (old @pixels)[at] or @sharpness[at] > (old @sharpness)[at]
  }

  source = u8(@depths.size)
  for at in 0..frame.pixels.size {
    if frame.sharpness[at] > @sharpness[at] {
      @pixels[at] = frame.pixels[at]
      @sharpness[at] = frame.sharpness[at]
      @sources[at] = source
    }
  }

  @depths.push(frame.focus)
  @captured = proof_only(@captured + [frame])
}

// The focus at which a pixel was captured.
pub fn Stack.depth_at(self, at: Size) -> Depth { @depths[@sources[at]] }
