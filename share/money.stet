// Prices and discounts.

pub type Money = Decimal(2)
pub type Amount = Money where 0.00 <= it <= 100_000.00, "Enter an amount from 0 to 100,000."

pub table Currency | symbol: Str | label: Str {
  gbp              | "£"         | "Pounds"
  eur              | "€"         | "Euros"
  usd              | "$"         | "Dollars"
  inr              | "₹"         | "Rupees"
  zar              | "R"         | "Rand"
}

// A round amount is written without its pence.
pub fn Currency.text(self, amount: Money) -> Text {
  whole = (amount.units / 100).with_commas()
  pence = amount.units % 100
  if pence == 0 { "{@symbol}{whole}" } else { "{@symbol}{whole}.{pence.zero_pad(2)}" }
}

expect Currency.gbp.text(5.00) == "£5" and Currency.eur.text(1200.05) == "€1,200.05"
