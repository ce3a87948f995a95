// A tunnel's schedule and strip drawing as one HTML file, to send or to print.
import markup
import ../drawing/axis { Axis }
import ../drawing/strip { draw_strip }
import ../rules/alignment { Alignment }
import ../rules/coverage { Condition }
import ../rules/distance { Span, tenths }
import ../rules/findings { count_defects }
import ../rules/queries/queries { list_queries }
import ../rules/rounding { Rounding }
import ../rules/schedule { Row, clocks_text }
import ../rules/tie_text { describe_ties }
import ./picture { svg_of }

const style: Html = embed "report_style.html"

// This is always the whole tunnel, however the page is zoomed, so that no gap is left off.
pub fn strip_svg(alignment: Alignment) -> Html {
  svg_of(draw_strip(alignment, Axis {
    shown: Span { from: 0, to: alignment.tunnel.length },
    width: 1080.0,
  }))
}

pub fn report_html(alignment: Alignment) -> Html {
  (tunnel, rounding) = (alignment.tunnel, Rounding(alignment))
  """
    <!doctype html>
    <html lang="en">
    <head><meta charset="utf-8"><title>{tunnel.name}</title>{style}</head>
    <body>
    <h1>{tunnel.name}</h1>
    <p>{tunnel.first_shaft} to {tunnel.last_shaft}, {tenths(rounding.round(tunnel.length))} m.
    Distances are from {tunnel.first_shaft}, and clock positions face {tunnel.last_shaft}.</p>
    <p>Distances are given to a tenth of a metre, and pipe that nobody saw is rounded outward.
    The drawing, the queries and readings of cable keep their centimetres.</p>
    <p><b>{totals_text(alignment, rounding)}</b></p>
    {strip_svg(alignment)}
    {list_under("Open queries", list_queries(alignment).map(query => query.text))}
    {list_under("Runs", alignment.runs.map(it => "{it.title()}: {tunnel.describe_run(it.run)}"))}
    {list_under("Ties", describe_ties(alignment, at => tenths(rounding.round(at))))}
    <h2>Schedule</h2>
    <table>
    <thead><tr><th>Ref</th><th>Finding</th><th>From (m)</th><th>To (m)</th><th>Length (m)</th>
    <th>Clock</th><th>As logged</th><th>Notes</th></tr></thead>
    <tbody>{rounding.rows(schedule.rows(alignment)).map(row_html)}</tbody>
    </table>
    </body>
    </html>
    """
}

fn totals_text(alignment: Alignment, rounding: Rounding) -> Text {
  printed = rounding.lengths(alignment.lengths)
  lengths = Condition.all.map(it => "{it.label}: {tenths(coverage.total(printed, it))} m")
  "Defects: {count_defects(alignment.findings)} · {lengths.join(" · ")}"
}

fn list_under(heading: Str, lines: [Text]) -> Html {
  if lines.is_empty() { "" } else { "<h2>{heading}</h2><ul>{lines.map(item_html)}</ul>" }
}

fn item_html(line: Text) -> Html { "<li>{line}</li>" }

fn row_html(row: Row) -> Html {
  (to, length) = if row.length > 0 { (tenths(row.to), tenths(row.length)) } else { ("", "") }
  cells = [
    row.reference,
    row.finding,
    tenths(row.from),
    to,
    length,
    clocks_text(row.clocks),
    row.source,
    row.notes,
  ]
  "<tr class='{row.category.name}'>{cells.map(cell_html)}</tr>\n"
}

fn cell_html(text: Text) -> Html { "<td>{text}</td>" }
