// Where and when a case takes place: its merchants, their regions and its dates.
import ./quarter { Calendar }

pub table Terminal | label: Str {
  counter          | "Counter"
  kiosk            | "Kiosk"
  pump             | "Fuel pump"
  atm              | "ATM"
  web              | "Web"
}

// Only a made-up merchant has a `trade`.
pub data Merchant { label: Text, region: Text, terminals: List<Terminal>, trade: Text? = none }

// A purchase or a suspect names its merchant by its position in the setting's list.
pub type ShopIndex = Size

// Merchants that tie, and the filter's regions, go in the order of these lists.
pub data Setting { merchants: List<Merchant>, regions: List<Text>, calendar: Calendar }
