// Pictures of the hat that a chart makes.
import ./design { Design }
import ./dome { Ring }
import ./fabric { units }
import ./sizing { Fit }

fn rings_of(design: Design, fit: Fit) -> List<Ring> {
  dome.rings(design.chart.in_order(fit.repeats.up), fit.repeats.around, design.gauge)
}

// The room, in inches, that the largest size needs. Every size is drawn in it, and so to one scale.
data Frame { half_width: F64 = 0.5, above: F64 = 0.5, below: F64 = 0.1 }

fn frame_for(design: Design) -> Frame {
  var frame = Frame {}
  for size in design.sizes {
    for ring in rings_of(design, design.fit(size) else continue) {
      frame.half_width = max(frame.half_width, ring.radius + 0.1)
      frame.above = max(frame.above, ring.depth() - ring.middle() + 0.15)
      frame.below = max(frame.below, ring.depth() + ring.middle() + 0.15)
    }
  }

  frame
}

// With `rounds_done`, the hat is still on the needles, and the rest of it is only a shadow.
pub view Hat(design: Design, fit: Fit, rounds_done: Size? = none, ...svg) {
  live frame = frame_for(design)
  live rounds = design.chart.in_order(fit.repeats.up)
  live rings = rings_of(design, fit)
  live done = min(rounds_done else @rounds.size, @rounds.size)
  live knitted = fabric.knit(@rounds[..@done], @rings, fit.repeats.around)
  live outline = if @done == 0 { "" } else { fabric.outline(@rings[..@done + 1]) }

  (half_width, above) = (units(@frame.half_width), units(@frame.above))
  <svg
    class="hat"
    role="img"
    style.--main-yarn={design.main.color}
    style.--contrast-yarn={design.contrast.color}
    viewBox="{-half_width} {-above} {2 * half_width} {above + units(@frame.below)}"
    ...
  >
    if @done < @rounds.size { <path class="to-come" d={fabric.outline(@rings)}/> }
    <g class="knitting">
      <path class="ground" d={@outline}/>
      <path class="purls" d={@knitted.purls}/>
      <path class="main" d={@knitted.main}/>
      <path class="contrast" d={@knitted.contrast}/>
      <path class="holes" d={@knitted.holes}/>
      <path fill="url(#roundness)" d={@outline}/>
    </g>
  </svg>
}

// The light that every hat on the page shares.
pub view Lighting() {
  <svg class="lighting" aria-hidden="true">
    <linearGradient id="roundness">
      <stop offset="0" stop-color="#2a1410" stop-opacity="0.3"/>
      <stop offset="0.14" stop-color="#2a1410" stop-opacity="0.04"/>
      <stop offset="0.36" stop-color="#fff" stop-opacity="0.1"/>
      <stop offset="0.7" stop-color="#2a1410" stop-opacity="0.06"/>
      <stop offset="1" stop-color="#2a1410" stop-opacity="0.42"/>
    </linearGradient>
  </svg>
}
