// Charges as a spreadsheet, for invoicing or for checking an invoice.
import csv
import ../../share/terms { Terms }
import ../../src/charges { Charge }

pub fn as_csv(rows: [Charge]) -> Text {
  var text = ""
  csv.add_exact_row(
    edit text,
    ["Date", "Brand", "Line", "Recipes", "Status", "If run alone", "Saved", "Charge", "Kind"],
    ',',
  )

  // A writer for people keeps what was typed from running as a formula, but would put a credit in
  // quotes. So the cells after those, which nobody typed, are added as they are.
  var typed = csv.Writer.for_people(',', [:general, :words, :words, :words])
  for row in rows {
    typed.write_row(["{row.date}", row.brand_name, row.line, row.recipes, row.status.label])
    written = typed.take_text()
    text.add("{written.strip_suffix("\r\n") else panic("a row has its ending")},")
    csv.add_exact_row(
      edit text,
      ["{row.stand_alone}", "{row.saving}", "{row.charge}", row.mark else Terms.day.title],
      ',',
    )
  }

  text
}
