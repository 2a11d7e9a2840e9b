// The hearth's squares, which show only while a fire is being built.
import browser
import ../design { Span }
import ../section { column_name, columns, rows }
import ./camera { hearth_width, row_height, top_of_row }
import ./paint { Pen, set_stroke, stroke_line }

pub fn draw_lines(pen: Pen) {
  top = top_of_row(F64(rows - 1))
  set_stroke(pen, "rgb(255 243 220 / 0.22)", 0.02)
  for column in 0..=columns { stroke_line(pen, [(F64(column), top), (F64(column), 0.0)]) }
  for row in 0..rows {
    y = top_of_row(F64(row))
    stroke_line(pen, [(0.0, y), (hearth_width, y)])
  }
}

pub fn draw_names(pen: Pen) {
  // A browser won't draw a font that's under a pixel high, so this is in hundredths of a section.
  pen.save()
  pen.scale(0.01, 0.01)
  pen.font = "600 32px sans-serif"
  pen.text_align = :center
  pen.text_baseline = :middle
  pen.fill_style = "#fff3dc"
  for column in 0..columns {
    pen.fill_text(column_name(column), F64(column) * 100.0 + 50.0, 25.0)
  }

  for row in 0..rows {
    pen.fill_text("{row + 1}", -56.0, (F64(row) + 0.5) * row_height * -100.0)
  }

  pen.restore()
}

// Outlines the squares that the tool is on.
pub fn draw_span(pen: Pen, span: Span) {
  pen.begin_path()
  pen.round_rect(
    F64(span.left),
    top_of_row(F64(span.row)),
    F64(span.right - span.left + 1),
    row_height,
    0.2,
  )
  pen.fill_style = "rgb(255 243 220 / 0.15)"
  pen.fill()
  set_stroke(pen, "#fff3dc", 0.05)
  pen.stroke()
}
