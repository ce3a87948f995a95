import widgets/range_slider { Range }
import ../drawing/axis { Axis }
import ../drawing/strip { draw_strip }
import ../rules/alignment { Alignment }
import ../rules/distance { Span }
import ../rules/project { TunnelLength }
import ./sheet { Sheet }

pub view StripFigure(alignment: Alignment) {
  live whole = Range { low: 0, high: alignment.tunnel.length.ceil_div(100) }
  var zoom = @whole
  var width = 1000.0
  live shown = span_shown(@zoom, alignment.tunnel.length)

  <figure class="figure">
    <Sheet
      id="strip"
      drawing={draw_strip(alignment, Axis { shown: @shown, width: @width })}
      width={edit @width}
    />
    <figcaption class="row">
      <span>
        "The wall is unrolled, with the crown along the middle. Clock positions face {alignment.tunnel.last_shaft}."
      </span>
      <div class="row end zoom">
        "Zoom"
        <range_slider.Slider
          aria-label="Zoom"
          low_label="Show from"
          high_label="Show to"
          max={@whole.high}
          value={edit @zoom}
        />
        <button class="ghost small" disabled={@zoom == @whole} on.click={@zoom = @whole}>
          "Show all"
        </button>
      </div>
    </figcaption>
  </figure>
}

// The slider counts in metres, and at least one stays in view when its thumbs meet.
fn span_shown(zoom: Range, length: TunnelLength) -> Span {
  to = min(max(zoom.high, 1) * 100, length)
  Span { from: max(0, min(zoom.low * 100, to - 100)), to }
}
