// The kinds of evidence that can cross a seam.

pub type Kind = mountains | rock | fossil

// Each has a mark as well as a color, so that nobody has to match them by color alone.
pub table Evidence | kind: Kind | title: Str       | color: Literal | ink: Literal {
  ember            | :mountains | "Ember Range"    | "#c9643c"      | "#5e2412"
  chalk            | :rock      | "Chalk belt"     | "#f7f2e2"      | "#8a7c5c"
  slate            | :mountains | "Slate Peaks"    | "#8d93b0"      | "#30344e"
  basalt           | :rock      | "Basalt belt"    | "#55504d"      | "#ddd3c6"
  ochre            | :mountains | "Ochre Ridge"    | "#dba433"      | "#66430a"
  jade             | :rock      | "Jade belt"      | "#3f8f62"      | "#dcf3d6"
  ammonite         | :fossil    | "Ammonites"      | "#f2a3ad"      | "#7d1f35"
  fern             | :fossil    | "Seed ferns"     | "#8fd06a"      | "#1b5220"
  trilobite        | :fossil    | "Trilobites"     | "#c7a4e4"      | "#482376"
  fish             | :fossil    | "Lungfish"       | "#f7b267"      | "#7a3506"
  tracks           | :fossil    | "Reptile tracks" | "#f5e26b"      | "#5f4d05"
  dragonfly        | :fossil    | "Dragonflies"    | "#a9e3d0"      | "#0f5547"
  shell            | :fossil    | "Lamp shells"    | "#e57b72"      | "#5c1210"
  bone             | :fossil    | "Beast bones"    | "#a98467"      | "#fff4e0"
}

// An SVG path, to be stroked in a square from -10 to 10.
pub table mark(evidence: Evidence) -> Literal {
  :ember     => "M-9 6-3-6 1 2 4-2 9 6Z"
  :slate     => "M-9 7 0-8 9 7ZM-4-1-1 1 1-1 4 0"
  :ochre     => "M-9 5-6-1-3 3 0-3 3 3 6-1 9 5Z"
  :chalk     => "M-8-4H8M-8 4H8M0-4V4M-5-8V-4M5 4V8"
  :basalt    => "M-8-5-4 1 0-5M0 1 4 7 8 1"
  :jade      => "M-8-3Q-4-8 0-3T8-3M-8 4Q-4-1 0 4T8 4"
  :ammonite  => "M0 0A1.5 1.5 0 0 1 3 0A3.5 3.5 0 0 1-4 0A5.5 5.5 0 0 1 7 0A7.5 7.5 0 0 1-8 0H-4M-3 3-5 5M0 4V7M3 2 5 4M3-1 6-2"
  :fern      => "M0 9V-9M-7 2 0 6 7 2M-6-2 0 2 6-2M-4-5 0-2 4-5M-2-8 0-6 2-8"
  :trilobite => "M-7 0Q-7-9 0-9T7 0M-5-3H5Q5 9 0 9T-5-3M-5 1H5M-4 5H4M0-6V9"
  :fish      => "M-9 0Q-3-8 5 0L9-4V4L5 0Q-3 8-9 0M-4-3V3M-1-3V3"
  :tracks    => "M0 8V-9M0 5Q-5 2-7-5M0 5Q5 2 7-5"
  :dragonfly => "M0-8V9M0-3Q-9-9-9-4Q-5-2 0-3Q9-9 9-4Q5-2 0-3M0-1Q-9 0-7 3Q-4 3 0-1Q9 0 7 3Q4 3 0-1"
  :shell     => "M0 8-8-1Q-7-8 0-8T8-1ZM0 8-4-7M0 8 4-7M-3 8H3"
  :bone      => "M-4 2 2-4A2.6 2.6 0 1 1 6-6A2.6 2.6 0 1 1 4-2L-2 4A2.6 2.6 0 1 1-6 6A2.6 2.6 0 1 1-4 2"
}
