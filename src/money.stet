// Amounts of money, as the planner writes and reads them.

// This is wide enough for any price times any count of room-nights, since each fits in an Int.
pub data Money { cents: i128 }

pub Money is Shown, FromText {
  misfit = "must be a number that isn't negative, with up to two decimals"

  // Such as "1200.50".
  fn text(self) -> Text {
    sign = if @cents < 0 { "-" } else { "" }
    "{sign}{@cents.abs() / 100}.{Int(@cents.abs() % 100).zero_pad(2)}"
  }

  // A third decimal is refused even if it's a zero, since 1.250 may mean 1250.
  fn read(text: Str) -> Money? {
    pointed = text.replace(",", ".")
    (whole, after_point) = pointed.cut('.')
    decimals = after_point else ""
    digits = "{whole}{decimals}"
    if digits.is_empty() or decimals.size > 2 or not digits.bytes.all(byte => byte.is_digit()) {
      return none
    }

    cents = i128.parse("{whole}{decimals.pad_end(2, '0')}") catch _ { return none }
    Money { cents }
  }
}

test "an amount has up to two decimals, after a point or a comma" {
  for (text, cents) in [("0", 0), ("120", 12000), ("89.50", 8950), ("89,5", 8950), (".07", 7)] {
    expect Money.read(text) == Money { cents }
  }

  for text in ["", ".", "-5", "+5", "1.250", "1,250", "1,2.5", "1 250", "1e2", "€5"] {
    expect Money.read(text) is none
  }
}

test "an amount reads back as it's written" (cents: u64) {
  amount = Money { cents: i128(cents) * 1001 }
  expect Money.read(amount.text()) == amount
}

expect Money { cents: -5 }.text() == "-0.05"
