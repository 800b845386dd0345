// Words the findings for the user.
import ./balance { Balance }
import ./ships { Ship }
import ./vectors { Axis }

fn balance_section(balance: Balance) -> Text {
  point = Axis.all.map(axis => "{axis.name} = {balance.along(axis)}").join(", ")
  "Balance point: {point} (total mass {balance.mass})\n"
}

pub fn write(ship: Ship) -> Text { balance_section(ship.balance) }
