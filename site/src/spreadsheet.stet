// What the page's downloads need, for a spreadsheet to open them.
import csv

// Returns the file's text. Without a byte-order mark, Excel garbles a name such as Otter Café.
pub fn finish(take sheet: csv.Writer) -> Text { "\u{feff}{sheet.take_text()}" }
