// Writes the HTML that tests give the package.

// Writes `inside` in a span for each of the styles, outermost first.
pub fn spans(styles: [Text], inside: Str) -> Text {
  styles.map(style => "<span style=\"{style}\">").join("") + inside + "</span>".repeat(styles.size)
}

pub fn red(inside: Str) -> Text { spans(["color:red"], inside) }

pub fn paragraph(style: Str, inside: Str) -> Text { "<p style=\"{style}\">{inside}</p>" }
