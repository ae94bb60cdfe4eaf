// The tools' pictures, as SVG paths in millimeters. Each has its handle at the origin. The canvas
// and the checklist both draw them from here.
import ../rules/tool { Kind }

// A layer with no width is filled.
pub data Layer { path: Text, color: Literal, width: F64 = 0.0 }

// The handle comes first, and is exactly as wide as the rules say.
pub fn layers(kind: Kind) -> List<Layer> {
  width = 3.0 + F64(kind.handle_radius) / 8.0
  handle = ring(0.0, 0.0, F64(kind.handle_radius) - width / 2.0)
  [Layer { path: handle, color: handle_color(kind), width }] + body(kind)
}

table handle_color(kind: Kind) -> Literal {
  :mug      => "#f4f0e6"
  :scissors => "#ff7a59"
  :spanner  => "#cdd7e4"
  :torch    => "#ff8fb8"
  :whistle  => "#7fe0d4"
  :key      => "#f5c451"
}

fn body(kind: Kind) -> List<Layer> {
  match kind {
    :mug => [
      Layer { path: "M14-25H54V17Q54 26 45 26H23Q14 26 14 17Z", color: "#f4f0e6" },
      Layer { path: "M14-12H54V-3H14Z", color: "#e2574c" },
      Layer { path: "M14-25a20 4 0 0 0 40 0a20 4 0 0 0-40 0", color: "#8d7f6c" },
    ]
    :scissors => [
      Layer { path: "M8 10L14 8L42 58Q26 44 8 10Z", color: "#dfe6ef" },
      Layer { path: "M25 12L20 9L8 64Q22 46 25 12Z", color: "#aab6c6" },
      Layer { path: ring(25.0, 2.0, 7.5), color: "#c65a41", width: 4.0 },
      Layer { path: ring(19.0, 25.0, 2.0), color: "#4c5869" },
    ]
    :spanner => [
      Layer {
        path: "M-4 9H4V44Q13 48 12 57Q11 63 6 66V55H-6V66Q-11 63-12 57Q-13 48-4 44Z",
        color: "#cdd7e4",
      },
      Layer { path: "M0 17V39", color: "#8795a9", width: 2.4 },
    ]
    :torch => [
      Layer { path: "M-6 10H6V40L11 48V56H-11V48L-6 40Z", color: "#e8b23a" },
      Layer { path: "M-5 16H5M-5 21H5M0 29V34", color: "#59431a", width: 2.0 },
      Layer { path: "M-10 57H10", color: "#e6f6ff", width: 3.5 },
    ]
    :whistle => [
      Layer { path: "M-9 20a11 11 0 1 1 13 9V48H-9Z", color: "#5fc4b8" },
      Layer { path: "M-8 28H-3V34H-8Z", color: "#1d4a48" },
      Layer { path: ring(2.0, 19.0, 5.0), color: "#a5f0e7" },
    ]
    :key => [Layer { path: "M-2.5 7H2.5V27H10V31H6V35H11V40H2.5V43H-2.5Z", color: "#f5c451" }]
  }
}

fn ring(x: F64, y: F64, radius: F64) -> Text {
  half = "a{radius} {radius} 0 1 0"
  "M{x - radius} {y}{half} {2.0 * radius} 0{half} {-2.0 * radius} 0"
}
