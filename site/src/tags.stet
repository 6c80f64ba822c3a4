// Where each miner's tag goes on the large picture. It has their name, above a nugget for each sack
// that they're waiting for.
import ./camera { Camera }
import ./crew { Miner, reach }
import ./plane { Vector, vector }
import ./shifts { Ore }

pub const nugget_spacing = 13.0

// An upright rectangle of the picture, in pixels. `half` is half of its width and of its height.
pub data Area { center: Vector, half: Vector }

pub data Tag { miner: Miner, wanted: List<Ore> }

// The area of each tag, given those that the page's controls cover.
pub fn arrange(tags: [Tag], camera: Camera, _controls: [Area]) -> List<Area> {
  tags.map(tag => tag.usual_area(camera))
}

fn Tag.usual_area(self, camera: Camera) -> Area {
  stance = @miner.stance()
  overhead = camera.place(stance.hands + stance.up * reach) + camera.to_screen(stance.up) * 22.0

  // On a narrow screen, a name that would be cut off goes above the miner's ring instead.
  x = max(20.0, min(overhead.x, 2.0 * camera.center.x - 20.0))
  Area {
    center: vector(x, overhead.y - 2.0 * (x - overhead.x).abs()),
    half: vector(
      max(20.0, F64(@wanted.size) * nugget_spacing / 2.0),
      if @wanted.is_empty() { 9.0 } else { 17.0 },
    ),
  }
}
