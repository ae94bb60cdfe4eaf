// A stem, for use inside an <svg> that's measured in the tray's millimeters.
import ../rules/plane { Spot }

pub view StemPicture(joints: [Spot], ...polyline) {
  <polyline points={joints.map(joint => "{joint.vector().x},{joint.vector().y}").join(" ")} .../>
}
