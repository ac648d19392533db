// The height that the artist chooses for one gray of the height map.

pub type Pixels = Decimal(5)
type Allowed = Pixels where 0 < it <= 1000

pub data GrayHeight { pixels: Allowed }

pub GrayHeight is Shown {
  fn text(self) -> Text { "{@pixels}" }
}

pub GrayHeight is FromText {
  misfit = "must be a plain decimal above 0 and at most 1000, with at most five decimal places"

  fn read(text: Str) -> GrayHeight? {
    // A Decimal by itself would also take a sign, an exponent, a bare point and extra zeros.
    (whole, fraction) = text.cut('.')
    if not is_digits(whole) { return none }
    if fraction is some(places) and (not is_digits(places) or places.size > 5) { return none }
    GrayHeight { pixels: try Allowed.of(try Pixels.read(text)) }
  }
}

fn is_digits(text: Str) -> Bool {
  not text.is_empty() and text.bytes.all(byte => byte.is_digit())
}

test "a plain decimal is read exactly" {
  (text, units) = each(
    ("2", 200_000),
    ("0.25", 25_000),
    ("0.00001", 1),
    ("007.50", 750_000),
    ("999.99999", 99_999_999),
    ("1000.00000", 100_000_000),
  )
  expect GrayHeight.read(text)?.pixels.units == units
}

test "anything else is refused" {
  out_of_range = ["0", "0.00000", "1000.00001", "1001", "99999999999999999999999"]
  too_fine = ["0.123456", "0.000001", "0.500000"]
  not_plain = ["", ".", ".5", "2.", "+2", "-2", "1e2", "1.5e1", "1.2.3", "1,5", "1_0", " 2", "nan"]
  for text in out_of_range[..] + too_fine + not_plain { expect GrayHeight.read(text) is none }
}
