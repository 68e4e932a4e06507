// What the shop sells.

// The styles are in the order of their bays, so the dearer ones are a longer ride from the counter.
pub table Style | label: Str | price: Int {
  slippers      | "Slippers" | 20
  sneakers      | "Sneakers" | 28
  loafers       | "Loafers"  | 36
  sandals       | "Sandals"  | 44
  heels         | "Heels"    | 52
  boots         | "Boots"    | 60
}

// Sizes run from 5 to 12, and are counted in halves.
pub const smallest_size = 10
pub const largest_size = 24

pub data Pair { style: Style, half_sizes: Int }

pub fn Pair.size_label(self) -> Text {
  whole = @half_sizes / 2
  if @half_sizes % 2 == 0 { "{whole}" } else { "{whole}½" }
}

pub fn Pair.label(self) -> Text { "{@style.label} {@size_label()}" }

expect Pair { style: :boots, half_sizes: 15 }.label() == "Boots 7½"
expect Pair { style: :heels, half_sizes: 24 }.label() == "Heels 12"
