// Draws a cat in blue and white china. Whatever is fragile is gilded.
import ./cat { Cat }
import ./outline { Spot }
import ./poses { Placement, Pose }
import ./svg_text

pub type Mood = watchful | startled | content

pub view Figurine(pose: Pose, mood: Mood, angle: Int = 0) {
  live sketch = poses.sketch(pose)
  live cat = Cat(pose)
  live outline = path_through(@cat.spots) + "Z"

  <g class="figurine" transform="rotate({angle})">
    <path class="shadow" d={@outline} transform="rotate({-angle}) translate(5 7) rotate({angle})"/>
    <path class="china" d={@outline} fill="url(#glaze)"/>
    <path class="brush" d={@sketch.brushwork}/>
    for i, flower in @sketch.flowers key i { <Sprig placement={flower}/> }
    for i, stretch in @cat.stretches() key i {
      part = stretch[0].part
      if part == :body { continue }
      seam = if part == :tail { @sketch.tail_seam } else { "" }
      <path class="gilding {part.name}" d="{path_through(stretch)}{seam}Z" fill="url(#gold)"/>
    }
    <path class="rim" d={@outline}/>
    <g transform={transform(@sketch.head)}><Collar/><Face mood={mood}/></g>
  </g>
}

// The page draws these once, and every figurine refers to them.
pub view Glazes() {
  <defs>
    <radialGradient id="glaze" cx="0.38" cy="0.3" r="0.8">
      <stop offset="0.3" stop-color="#ffffff"/>
      <stop offset="0.75" stop-color="#edf2fa"/>
      <stop offset="1" stop-color="#c9d6ec"/>
    </radialGradient>
    <linearGradient id="gold" x1="0" y1="0" x2="1" y2="1">
      <stop offset="0" stop-color="#e5a81f"/>
      <stop offset="0.4" stop-color="#ffeca0"/>
      <stop offset="0.65" stop-color="#f3c13f"/>
      <stop offset="1" stop-color="#c98a14"/>
    </linearGradient>
  </defs>
}

fn path_through(spots: [Spot]) -> Text { svg_text.path(spots.map(spot => spot.at)) }

fn transform(placement: Placement) -> Text {
  "{svg_text.transform(placement.at, placement.angle)} scale({placement.scale})"
}

view Face(mood: Mood) {
  <g class="face {mood.name}">
    <path class="wash" d="M-5-54 0-28 5-54Z"/>
    for side in [-1, 1] {
      <g transform="scale({side} 1)">
        <path class="wash" d="M11-53 13-34 20-52Z"/>
        <ellipse class="blush" cx="42" cy="17" rx="12" ry="7"/>
        <path class="brush fine" d="M30 22 60 19M30 27 56 33"/>
        <Eye mood={mood}/>
        if mood != :startled { <path class="brush" d="M0 17Q1 28 9 28Q14 28 17 23"/> }
      </g>
    }
    <path class="cobalt" d="M-7 10Q0 7 7 10Q5 17 0 19Q-5 17-7 10Z"/>
    if mood == :startled { <ellipse class="brush" cy="31" rx="5" ry="6"/> }
  </g>
}

view Eye(mood: Mood) {
  match mood {
    :watchful => {
      <path class="iris" d="M15-2Q20-19 34-16Q42-14 45-9Q40 6 26 4Q19 3 15-2Z"/>
      <ellipse class="cobalt" cx="29" cy="-6" rx="4.5" ry="9"/>
    }
    :startled => {
      <circle class="iris" cx="29" cy="-7" r="13"/>
      <circle class="cobalt" cx="28" cy="-7" r="8"/>
      <circle class="glint" cx="28" cy="-11" r="2.6"/>
    }
    :content => <path class="brush" d="M16-5Q29 9 43-6"/>
  }
}

view Collar() {
  <path class="collar" d="M-44 49Q0 74 44 49"/>
  <path class="studs" d="M-44 49Q0 74 44 49"/>
  <circle class="iris" cy="74" r="10"/>
  <path class="brush fine" d="M-9 72H9M0 78v5"/>
}

view Sprig(placement: Placement) {
  <g transform={transform(placement)}>
    for angle in [0, 180] {
      <g transform="rotate({angle})">
        <path class="brush fine" d="M20 2Q38 8 48-2Q54-12 46-14Q41-13 43-8"/>
        <path class="cobalt" d="M28 5Q30 20 46 21Q44 7 28 5ZM26 1Q24-14 35-21Q39-7 26 1Z"/>
        <circle class="wash" cx="56" cy="8" r="3.5"/>
      </g>
    }
    for petal in 0..6 {
      <path
        class="petal"
        transform="rotate({petal * 60})"
        d="M0-5C-15-14-8-27 0-24C8-27 15-14 0-5Z"
      />
    }
    <circle class="cobalt" r="6"/>
  </g>
}

// A crack has been mended with gold, along the outline and in a vein that runs in from it.
pub view Cracks(cat: Frozen<Cat>) {
  for i, stretch in cat.stretches() key i {
    if stretch[0].part != :crack { continue }
    middle = stretch[stretch.size / 2]
    <g class="crack">
      <path
        class="gilding"
        transform={svg_text.transform(middle.at, F64(middle.inward))}
        d="M0-12 9-3 16-8 23 0 34-4 22 6 15-1 9 6 13 16 0 9Z"
        fill="url(#gold)"
      />
      <path class="seam" d={path_through(stretch)}/>
      <path class="seam bright" d={path_through(stretch)}/>
    </g>
  }
}
