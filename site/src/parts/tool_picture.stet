// A tool, for use inside an <svg>. Its handle is at the origin.
import ../paint/artwork
import ../rules/tool { Kind }

pub view ToolPicture(kind: Kind) {
  for i, layer in artwork.layers(kind) key i {
    if layer.width > 0.0 {
      <path d={layer.path} fill="none" stroke={layer.color} stroke-width={layer.width}/>
    } else {
      <path d={layer.path} fill={layer.color}/>
    }
  }
}
