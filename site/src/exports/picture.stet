// A drawing as SVG for a file. views/sheet.stet draws the same shapes on the page.
import markup
import ../drawing/shapes { Drawing, Shape, font_size, ink, paper }

pub fn svg_of(drawing: Drawing) -> Html {
  (width, height) = (drawing.width, drawing.height)
  """
    <svg xmlns="http://www.w3.org/2000/svg" viewBox="0 0 {width} {height}" role="img"
      font-family="Helvetica, Arial, sans-serif" font-size="{font_size}">
    <title>{drawing.title}</title>
    <pattern id="hatching" width="10" height="10" patternUnits="userSpaceOnUse"
      patternTransform="rotate(45)"><rect width="3" height="10" fill="{ink}" opacity="0.55"/></pattern>
    <rect width="100%" height="100%" fill="{paper}"/>
    {drawing.shapes.map(element_of)}
    </svg>
    """
}

fn element_of(shape: Shape) -> Html {
  match shape {
    :block(it) => """
      <rect x="{it.x}" y="{it.y}" width="{it.width}" height="{it.height}" rx="{it.radius}"
        fill="{it.fill}" stroke="{it.stroke}" opacity="{it.opacity}">{tooltip(it.title)}</rect>
      """
    :outline(it) => """
      <polyline points="{it.points_text()}" fill="{it.fill}" stroke="{it.stroke}"
        stroke-width="{it.weight}">{tooltip(it.title)}</polyline>
      """
    :label(it) => """
      <text x="{it.x}" y="{it.y}" text-anchor="{it.align.name}" fill="{it.fill}"
        font-weight="{it.weight}">{it.text}</text>
      """
  }
}

fn tooltip(title: Text?) -> Html {
  if title is some(text) { "<title>{text}</title>" } else { "" }
}
