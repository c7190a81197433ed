// Reads and writes the exact decimals that the arborist gives, in the file or as options.

// Rounds away extra places, such as a spreadsheet writes for 360 / 7.
pub fn parse_number<D: Decimal>(field: Str) -> D? { D.from_float(try field.to_float(), :half_up) }

pub fn exact<D: Decimal>(number: D) -> Text { number.text().without_trailing_zeros() }
