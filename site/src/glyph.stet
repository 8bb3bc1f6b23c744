// The symbols of a knitting chart.
import ./stitch { Stitch }

pub view Glyph(stitch: Stitch) {
  <svg class="glyph glyph-{stitch.name}" viewBox="0 0 24 24" aria-hidden="true">
    <path d={outline(stitch)}/>
  </svg>
}

// A knit stitch is an empty cell, as it is in a printed chart.
table outline(stitch: Stitch) -> Str {
  :knit     => ""
  :purl     => "M12 9.5a2.5 2.5 0 1 0 0 5a2.5 2.5 0 1 0 0-5"
  :contrast => "M12 10l2 2l-2 2l-2-2z"
  :twisted  => "M6 18c11-3 10-12 6-12s-5 9 6 12"
  :over     => "M12 6.5a5.5 5.5 0 1 0 0 11a5.5 5.5 0 1 0 0-11"
  :make_one => "M6.5 17V7l5.5 7l5.5-7v10"
  :kfb      => "M6.5 6.5L12 18l5.5-11.5"
  :k2tog    => "M6 18L18 6M12.5 11.5L18 18"
  :ssk      => "M18 18L6 6M11.5 11.5L6 18"
  :cdd      => "M5.5 18L12 6l6.5 12M12 6v12"
}

test "no two stitches are drawn alike" {
  expect Set.of(Stitch.all.map(stitch => Text(outline(stitch)))).size == Stitch.all.size
}
