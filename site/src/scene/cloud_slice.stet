// One slice of a cloud step. It has a layer of puffs for each unit of thickness, and a flat top.
import ./camera { Camera, Point }
import ./poses { Pose }

const hub_radius = 7.0
const rim_radius = 142.0
const puffs_on_rim = 5
const puffs_on_end = 5

pub fn bearing_of(pose: Pose, index: Int) -> F64 {
  pose.middle + F64(index) - F64(pose.cloud.width - 1) / 2.0
}

// Puffs run along the rim, and along both ends of the step but not between its slices.
fn puff_centers(camera: Camera, pose: Pose, index: Int, height: F64) -> List<Point> {
  bearing = bearing_of(pose, index)
  var centers = List.filled_by(puffs_on_rim, puff => {
    camera.point(bearing - 0.5 + (F64(puff) + 0.5) / F64(puffs_on_rim), rim_radius, height)
  })

  for puff in 0..puffs_on_end {
    radius = 24.0 + 23.0 * F64(puff)
    reach = 0.5 - 9.0 / radius
    if index == 0 { centers.push(camera.point(bearing - reach, radius, height)) }
    if index == pose.cloud.width - 1 { centers.push(camera.point(bearing + reach, radius, height)) }
  }

  centers
}

fn layer_outline(camera: Camera, pose: Pose, index: Int, layer: Int) -> Text {
  centers = puff_centers(camera, pose, index, pose.base + F64(layer) + 0.55)
  centers.map(center => center.oval(17.0, 18.0)).join(" ")
}

fn top_outline(camera: Camera, pose: Pose, index: Int) -> Text {
  (bearing, top) = (bearing_of(pose, index), pose.base + F64(pose.cloud.thickness))
  camera.wedge(bearing - 0.5, bearing + 0.5, hub_radius, rim_radius, top)
    + puff_centers(camera, pose, index, top - 0.05).map(center => center.oval(16.0, 9.0)).join(" ")
}

pub view CloudSlice(camera: Camera, pose: Pose, index: Int, is_gone: Bool) {
  <g class="cloud-slice tint-{pose.cloud.tint.name}" class.gone={is_gone}>
    for layer in 0..pose.cloud.thickness {
      <path class="layer" d={layer_outline(camera, pose, index, layer)}/>
    }
    <path class="top" d={top_outline(camera, pose, index)}/>
  </g>
}
