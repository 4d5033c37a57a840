// How amounts and lengths of time are written.
import ./amounts { Grains, grains_per_gigabyte, grains_per_megabyte }
import ./figures { Quantity }
import ./minutes { day, hour }

// Small amounts are rounded up, so that a real loss never reads as nothing.
pub fn amount_text(amount: Grains) -> Text {
  megabytes = amount.ceil_div(grains_per_megabyte)
  if 0 < megabytes < 1_000 { return "{megabytes} MB" }
  tenths = (amount + grains_per_gigabyte / 20) / (grains_per_gigabyte / 10)
  whole = (tenths / 10).with_commas()
  if tenths % 10 == 0 { "{whole} GB" } else { "{whole}.{tenths % 10} GB" }
}

expect [0, 1, 1_438_560, 1_438_561].map(amount_text) == ["0 GB", "1 MB", "999 MB", "1 GB"]
expect amount_text(amounts.from_gigabytes(1_234.56)) == "1,234.6 GB"

// A figure as it was entered, with no zeros after its last decimal.
pub fn quantity_text(quantity: Quantity) -> Text {
  (whole, hundredths) = ((quantity.units / 100).with_commas(), quantity.units % 100)
  if hundredths == 0 { return whole }
  if hundredths % 10 == 0 {
    "{whole}.{hundredths / 10}"
  } else {
    "{whole}.{hundredths.zero_pad(2)}"
  }
}

expect [quantity_text(1_200), quantity_text(2.5), quantity_text(0.05)] == ["1,200", "2.5", "0.05"]

// This rounds down, so it never promises more time than there is.
pub fn duration_text(length: Int) -> Text {
  (days, hours, rest) = (length / day, length % day / hour, length % hour)
  if days > 0 {
    return if hours > 0 { "{days} d {hours} h" } else { "{days} d" }
  }

  if hours > 0 {
    return if rest > 0 { "{hours} h {rest} min" } else { "{hours} h" }
  }

  "{rest} min"
}

expect [59, 60, 1_439, 1_499, 1_559].map(duration_text)
  == ["59 min", "1 h", "23 h 59 min", "1 d", "1 d 1 h"]
