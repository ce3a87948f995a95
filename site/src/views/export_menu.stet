import icons { Icon }
import widgets/menus
import ../exports/report { report_html, strip_svg }
import ../exports/spreadsheet { schedule_csv }
import ../rules/alignment { Alignment }

// A format's name is its file's extension.
table Format | label: Str                         | content_type: Str {
  html       | "Schedule with drawing (HTML)"     | "text/html"
  csv        | "Schedule for a spreadsheet (CSV)" | "text/csv"
  svg        | "Strip drawing (SVG)"              | "image/svg+xml"
}

pub view ExportMenu(alignment: Alignment) {
  <menus.Menu>
    view label() { <Icon name={icons.download}/>"Export" }
    for format in Format.all {
      <menus.MenuItem on.click={download(alignment, format)}>{format.label}</menus.MenuItem>
    }
  </menus.Menu>
}

fn download(alignment: Alignment, format: Format) {
  contents = match format {
    :html => report_html(alignment).into_text()
    :csv => schedule_csv(alignment)
    :svg => strip_svg(alignment).xml()
  }

  Files.download(
    Files.from_bytes("{alignment.tunnel.name}.{format.name}", format.content_type, contents)
  )
}
