// The shapes of the cats. These are drawings and not rules, so the numbers were chosen by eye.
import ./outline { Corner, Part }
import ./vector { Vector }

pub type Pose = sitting | loaf | stretching | beckoning | arching | sleeping

// Where a piece of the drawing goes.
pub data Placement { at: Vector, angle: F64, scale: F64 }

pub data Sketch {
  head: Placement,
  // The outline, clockwise from the right ear round to the left one.
  body: List<Corner>,
  // Where the tail lies along the body, these SVG commands draw its inner edge.
  tail_seam: Text = "",
  // The legs and toes, as an SVG path.
  brushwork: Text,
  flowers: List<Placement>,
}

// The whole outline. Every pose has the same ears, which go wherever its head does.
pub fn Sketch.corners(self) -> List<Corner> {
  crown = edge(:ear, "-67,-30 -70,-60 -66,-94 -56,-92 -26,-57")
    + edge(:body, "-16,-55 0,-57 16,-55")
    + edge(:ear, "26,-57 56,-92 66,-94 70,-60 67,-30")
  crown.map(corner => Corner { ..corner, at: @head.at + corner.at.turned(@head.angle) }) + @body
}

pub table sketch(pose: Pose) -> Sketch {
  :sitting    => sitting
  :loaf       => loaf
  :stretching => stretching
  :beckoning  => beckoning
  :arching    => arching
  :sleeping   => sleeping
}

fn edge(part: Part, points: Str) -> List<Corner> {
  vector.parse_points(points).map(at => Corner { at, part })
}

fn place(x: F64, y: F64, angle: F64, scale: F64 = 1.0) -> Placement {
  Placement { at: Vector { x, y }, angle, scale }
}

const sitting = Sketch {
  head: place(-30, -120, 0),
  body: edge(:body, "38,-138 44,-106 26,-76 18,-64 46,-28 84,30 106,100 104,146")
    + edge(:tail, "98,170 130,170 152,130 134,70 140,20 172,-2 196,14 188,36 166,50 184,110")
    + edge(:tail, "184,170 140,208 84,210")
    + edge(:body, "60,210 -104,210 -134,210 -162,190 -168,110 -144,30 -106,-28")
    + edge(:body, "-78,-64 -86,-76 -104,-106 -98,-138"),
  brushwork: "M-30 96V204 M-80 70Q-70 130-72 180Q-88 190-82 208 M20 70Q10 130 12 180Q28 190 22 "
    + "208 M-62 196v12M-48 196v12M-12 196v12M2 196v12 M-148 184Q-120 168-88 186 M84 "
    + "184Q58 168 28 186",
  flowers: [place(-30, 36, 0), place(-116, 112, 80, scale: 0.8), place(56, 112, -80, scale: 0.8)],
}

const loaf = Sketch {
  head: place(-120, -45, -4),
  body: edge(:body, "-53,-66 -48,-52 -20,-64 60,-84 144,-62 186,-4 190,40")
    + edge(:tail, "194,56 204,92 180,132 120,142 60,140 30,134 26,120")
    + edge(:body, "14,118 -90,122 -186,122 -206,106 -194,84 -176,80 -186,44 -172,6 -192,-26")
    + edge(:body, "-190,-58"),
  tail_seam: "Q28 102 70 104Q160 114 174 76",
  brushwork: "M-52-54Q-40-14-72 4 M-176 80Q-140 78-134 98Q-132 112-142 120 M-132 90Q-100 76-62 "
    + "88 M-190 106v13M-176 106v15M-118 106v15M-104 106v15 M56 98Q30 30 84 2",
  flowers: [place(2, 2, -50, scale: 0.95), place(126, 32, -60)],
}

const stretching = Sketch {
  head: place(-122, 62, -8),
  body: edge(:body, "-57,34 -52,48 -20,34 28,-26 76,-62 100,-64")
    + edge(:tail, "114,-68 118,-112 86,-146 76,-186 102,-202 118,-182 118,-164 154,-126 156,-80")
    + edge(:tail, "148,-52")
    + edge(:body, "156,-40 172,-6 166,46 154,84 172,120 170,176 156,184 102,184 94,160 122,150")
    + edge(:body, "122,124 94,94 80,76 52,102 6,146 -26,184 -120,184 -208,184 -218,160 -198,146")
    + edge(:body, "-156,142 -148,124 -170,114 -194,86 -192,54"),
  brushwork: "M-54 44Q-40 86-70 106 M80 76Q62 48 70 18 M-150 143Q-100 158-50 146 M-202 "
    + "170v13M-188 170v14 M110 170v13M124 170v14",
  flowers: [place(14, 70, -50, scale: 0.85), place(118, 6, 80, scale: 0.9)],
}

const beckoning = Sketch {
  head: place(-22, -112, -5),
  body: edge(:body, "44,-136 52,-104 42,-76 48,-58 76,-60 90,-90 88,-112")
    + edge(:paw, "86,-124 80,-160 104,-186 142,-178 156,-144 152,-116")
    + edge(:body, "152,-104 148,-50 118,6 104,26 126,80 130,146 116,172 132,188 122,210 50,210")
    + edge(:body, "-10,204 -70,210 -112,210")
    + edge(:tail, "-128,210 -176,192 -204,146 -202,96 -178,72 -158,88 -170,112 -168,142")
    + edge(:tail, "-146,164")
    + edge(:body, "-140,150 -140,90 -120,20 -88,-34 -70,-54 -76,-64 -94,-92 -92,-124"),
  brushwork: "M-92 10Q-84 70-40 74Q-14 72-18 50Q-24 34-52 30 M-34 52h14M-36 63h14 M116 172Q80 "
    + "158 56 176Q42 190 50 208 M-122 178Q-94 160-72 178Q-60 192-68 208 M84 194v15M100 "
    + "194v15M-102 194v15M-88 194v15",
  flowers: [
    place(46, 86, -50, scale: 1.1),
    place(-50, 130, 20, scale: 0.7),
    place(104, -34, -55, scale: 0.5),
  ],
}

const arching = Sketch {
  head: place(-140, -22, -12),
  body: edge(:body, "-77,-54 -68,-46 -52,-84 -14,-134 46,-146 100,-116 120,-82")
    + edge(:tail, "130,-72 148,-88 140,-140 150,-186 178,-200 196,-178 180,-146 190,-90 176,-46")
    + edge(:tail, "152,-30")
    + edge(:body, "150,-16 160,40 150,90 166,130 164,184 150,192 100,192 94,168 118,158 116,128")
    + edge(:body, "86,80 70,24 34,-8 -4,10 -30,60 -46,120 -48,184 -62,192 -116,192 -122,168")
    + edge(:body, "-98,158 -102,110 -122,66 -136,44 -180,34 -208,8 -210,-26"),
  brushwork: "M-70-46Q-58-6-86 18 M72 26Q64-8 82-34 M-106 178v13M-92 178v14M110 178v13M124 "
    + "178v14 M-72 96Q-72 130-74 150",
  flowers: [
    place(30, -74, 5, scale: 1.05),
    place(118, 34, 80, scale: 0.65),
    place(-46, 14, -60, scale: 0.5),
  ],
}

const sleeping = Sketch {
  head: place(-78, -52, -32),
  body: edge(:body, "-30,-106 -14,-122 44,-142 116,-116 164,-56 174,6")
    + edge(:tail, "176,24 172,76 128,140 56,172 -20,170 -76,150 -104,124 -100,106")
    + edge(:body, "-108,98 -134,84 -146,58 -128,40 -112,22 -134,0 -146,-30"),
  tail_seam: "Q-88 92-66 108C0 152 148 142 152 44",
  brushwork: "M-30-106Q10-70-14-28 M-128 40Q-96 34-70 52Q-56 68-72 80Q-92 88-118 76 M-138 58l14 "
    + "4M-132 47l14 4 M30 122Q-4 60 36 14",
  flowers: [
    place(92, 30, -60, scale: 1.05),
    place(64, -74, 20, scale: 0.9),
    place(-24, 72, 70, scale: 0.5),
  ],
}
