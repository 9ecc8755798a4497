// Charges as a spreadsheet, for invoicing or for checking an invoice.
import csv
import ../../src/charges { Charge }

pub fn as_csv(rows: [Charge]) -> Text {
  var sheet = csv.Writer.for_people(',', [:general, :words, :words, :words])
  sheet.write_row(["Date", "Brand", "Line", "Recipes", "Status", "If run alone", "Saved", "Charge"])
  for row in rows {
    sheet.write_row([
      "{row.date}",
      row.brand_name,
      row.line,
      row.recipes,
      row.status.label,
      "{row.stand_alone}",
      "{row.saving}",
      "{row.charge}",
    ])
  }

  sheet.take_text()
}
