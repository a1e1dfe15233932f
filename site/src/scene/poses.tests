import ../rules/path
import ../rules/stair { Step }
import ./cloud_slice

// A pose is in floats, which the proof about spans doesn't reach.
test "the picture has a slice at rest on every spot of the path, and no others" (
  steps: List<Step>,
) {
  spots = path.along(steps)
  for below, pose in path.spans(steps).map(at_rest) {
    top = pose.base + F64(pose.cloud.thickness)
    drawn = List.filled_by(pose.cloud.width, index => (cloud_slice.bearing_of(pose, index), top))
    walked = spots.filter(spot => spot.step == below + 1).sorted_by(spot => spot.bearing)
    expect drawn == walked.map(spot => (F64(spot.bearing), F64(spot.height)))
  }
}
