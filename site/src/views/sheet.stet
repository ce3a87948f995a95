import page
import ../drawing/shapes { Drawing, Shape, font_size, ink, paper }

// Shows a drawing, and keeps `width` equal to the room that it has. Laying the drawing out again at
// that width keeps its text readable on any screen.
pub view Sheet(id: HtmlName, drawing: Drawing, edit width: F64) {
  task measure {
    loop {
      await next_draw()
      if page.rect("#{id}") is some(box) and box.width > 0.0 { @width = box.width.round() }
      await Window.wait_for(["resize"])
    }
  }

  <svg
    id={id}
    class="sheet"
    viewBox="0 0 {drawing.width} {drawing.height}"
    role="img"
    aria-label={drawing.title}
    font-size={font_size}
    style.background-color={paper}
  >
    <pattern
      id="hatching"
      width="10"
      height="10"
      patternUnits="userSpaceOnUse"
      patternTransform="rotate(45)"
    >
      <rect width="3" height="10" fill={ink} opacity="0.55"/>
    </pattern>
    for i, shape in drawing.shapes key i { <DrawnShape shape={shape}/> }
  </svg>
}

view DrawnShape(shape: Shape) {
  match shape {
    :block(it) => {
      <rect
        x={it.x}
        y={it.y}
        width={it.width}
        height={it.height}
        rx={it.radius}
        fill={it.fill}
        stroke={it.stroke}
        opacity={it.opacity}
        data-tip={it.title}
      />
    }
    :outline(it) => {
      <polyline
        points={it.points_text()}
        fill={it.fill}
        stroke={it.stroke}
        stroke-width={it.weight}
        data-tip={it.title}
      />
    }
    :label(it) => {
      <text x={it.x} y={it.y} text-anchor={it.align.name} fill={it.fill} font-weight={it.weight}>
        {it.text}
      </text>
    }
  }
}
