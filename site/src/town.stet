// The made-up town: its regions, its merchants and the terminals that they take cards on.
import time
import ./quarter { Calendar, wall_time }
import ./setting { Merchant, Setting, ShopIndex, Terminal }

pub table Region | label: Str {
  harbor         | "Harbor"
  old_town       | "Old Town"
  northgate      | "Northgate"
  riverside      | "Riverside"
  ring_road      | "Ring Road"
  online         | "Online"
}

// Some trades have two types of terminal, and a leak may be in just one of them.
pub table Trade | label: Str     | usual: Terminal | other: Terminal | typical_cents: Int {
  grocer        | "Groceries"    | :counter        | :kiosk          | 4200
  fuel          | "Fuel"         | :pump           | :counter        | 4500
  cafe          | "Café"         | :counter        | :counter        | 800
  restaurant    | "Restaurant"   | :counter        | :counter        | 3600
  pharmacy      | "Pharmacy"     | :counter        | :kiosk          | 1800
  retail        | "Retail"       | :counter        | :counter        | 3000
  cinema        | "Cinema"       | :kiosk          | :counter        | 2400
  motoring      | "Car services" | :kiosk          | :kiosk          | 1100
  cash          | "Cash machine" | :atm            | :atm            | 8000
  web_shop      | "Web shop"     | :web            | :web            | 3800
}

// Shops with the same `street` are next door to each other, and often share a trip. `draw` is how
// popular a shop is. Both are only for making up purchases, and the ranking reads neither.
pub table Shop  | label: Str            | trade: Trade | region: Region | street: Int | draw: Int {
  gull_fuel     | "Gull Point Fuel"     | :fuel        | :harbor        | 1           | 10
  suds          | "Suds Car Wash"       | :motoring    | :harbor        | 1           | 6
  early_tide    | "Early Tide Coffee"   | :cafe        | :harbor        | 1           | 9
  dockside      | "Dockside Market"     | :grocer      | :harbor        | 2           | 14
  pier_atm      | "Pier 9 ATM"          | :cash        | :harbor        | 2           | 6
  salt_cod      | "The Salt Cod"        | :restaurant  | :harbor        | 2           | 5
  ferry_parking | "Ferry Parking"       | :motoring    | :harbor        | 3           | 7
  chandlery     | "Moss Chandlery"      | :retail      | :harbor        | 3           | 3
  beacon        | "Beacon Pharmacy"     | :pharmacy    | :harbor        | 3           | 6
  lantern       | "Lantern Noodle Bar"  | :restaurant  | :old_town      | 4           | 8
  bijou         | "Bijou Picture House" | :cinema      | :old_town      | 4           | 7
  clock_atm     | "Clock Tower ATM"     | :cash        | :old_town      | 4           | 7
  quill         | "Quill & Page Books"  | :retail      | :old_town      | 5           | 4
  crumb         | "Crumb Bakery"        | :cafe        | :old_town      | 5           | 10
  apothecary    | "Wren's Apothecary"   | :pharmacy    | :old_town      | 5           | 5
  corn_exchange | "Corn Exchange Foods" | :grocer      | :old_town      | 6           | 14
  abbey_parking | "Abbey Parking"       | :motoring    | :old_town      | 6           | 7
  thimble       | "Thimble Outfitters"  | :retail      | :old_town      | 6           | 3
  summit_fuel   | "Summit Fuel"         | :fuel        | :northgate     | 7           | 11
  big_als       | "Big Al's Diner"      | :restaurant  | :northgate     | 7           | 7
  depot_atm     | "Bus Depot ATM"       | :cash        | :northgate     | 7           | 6
  fernhill      | "Fernhill Grocers"    | :grocer      | :northgate     | 8           | 14
  north_drug    | "Northgate Drug"      | :pharmacy    | :northgate     | 8           | 6
  kettle        | "Copper Kettle"       | :cafe        | :northgate     | 8           | 8
  hammer        | "Hammer & Tack"       | :retail      | :northgate     | 9           | 5
  starlite      | "Starlite Cinema"     | :cinema      | :northgate     | 9           | 6
  tia_rosa      | "Tía Rosa Tacos"      | :restaurant  | :northgate     | 9           | 6
  weir_fuel     | "Weir Lane Fuel"      | :fuel        | :riverside     | 10          | 10
  otter         | "Otter Café"          | :cafe        | :riverside     | 10          | 8
  bloom         | "Bloom & Barrow"      | :retail      | :riverside     | 10          | 3
  mill_market   | "Old Mill Market"     | :grocer      | :riverside     | 11          | 14
  bridge_atm    | "Bridge Street ATM"   | :cash        | :riverside     | 11          | 7
  willow        | "Willow Pharmacy"     | :pharmacy    | :riverside     | 11          | 5
  boathouse     | "Boathouse Grill"     | :restaurant  | :riverside     | 12          | 7
  towpath       | "Towpath Cycles"      | :retail      | :riverside     | 12          | 3
  lock_parking  | "Lock Gate Parking"   | :motoring    | :riverside     | 12          | 6
  colossal      | "Colossal Superstore" | :grocer      | :ring_road     | 13          | 110
  junction_fuel | "Junction 4 Fuel"     | :fuel        | :ring_road     | 14          | 36
  flatpack      | "Flatpack Barn"       | :retail      | :ring_road     | 15          | 14
  everything    | "Everything Direct"   | :web_shop    | :online        | 16          | 60
  pawprint      | "Pawprint Pet Supply" | :web_shop    | :online        | 17          | 10
  front_row     | "Front Row Tickets"   | :web_shop    | :online        | 18          | 12
  voltage       | "Voltage Electronics" | :web_shop    | :online        | 19          | 4
  giftwise      | "Giftwise Cards"      | :web_shop    | :online        | 20          | 3
}

pub fn Shop.has(self, terminal: Terminal) -> Bool {
  claim result == [@trade.usual, @trade.other].has(terminal)

  terminal == @trade.usual or terminal == @trade.other
}

pub fn Shop.index(self) -> ShopIndex { Int(self) }

pub const calendar = Calendar {
  start: wall_time(time.Date.of(2026, 10, 5) else panic("this is a real date")),
}

pub const merchants = Shop.all.map(shop => Merchant {
  label: shop.label,
  region: shop.region.label,
  terminals: Terminal.all.filter(terminal => shop.has(terminal)),
  trade: shop.trade.label,
})

pub const town_setting = Setting {
  merchants,
  regions: Region.all.map(region => Text(region.label)),
  calendar,
}
