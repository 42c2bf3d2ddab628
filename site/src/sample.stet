// A shaft of nine landings that leans, bellies and twists about as much as a real one does.
import ./lift { Lift, Position }
import ./survey { Landing, Name, Reading, Survey }

pub const shaft = Survey {
  span: 1100,
  landings: [
    landing(8, "8", [372, 311, 262, 249, 1534, 1549]),
    landing(7, "7", [365, 302, 251, 243, 1541, 1552]),
    landing(6, "6", [351, 318, 236, 232, 1556, 1560]),
    landing(5, "5", [338, 336, 243, 247, 1548, 1541]),
    landing(4, "4", [319, 349, 255, 262, 1529, 1522]),
    landing(3, "3", [306, 367, 268, 277, 1516, 1507]),
    landing(2, "2", [314, 358, 281, 286, 1499, 1494]),
    landing(1, "1", [329, 343, 274, 270, 1508, 1515]),
    landing(0, "G", [344, 327, 266, 256, 1521, 1533]),
  ],
}

// A passenger car on T89 rails.
pub const passenger_lift = Lift {
  car_width: 1400,
  car_depth: 1350,
  door_width: 800,
  gauge: 1470,
  rail_setback: 700,
  rail_height: 62,
  rail_foot: 89,
  wire_standoff: 25,
  has_weight: true,
  weight_gauge: 760,
  weight_depth: 140,
  weight_gap: 60,
  side_room: 40,
  front_room: 90,
  back_room: 50,
  rail_limit: 150,
  sill_limit: 180,
  weight_limit: 230,
}

pub const position = Position { across: 541, back: -124 }

fn landing(id: u32, name: Name, readings: [Reading; 6]) -> Landing {
  [left, right, front_1, front_2, back_1, back_2] = readings
  Landing { id, name, left, right, front_1, front_2, back_1, back_2 }
}
