// Each house has a name and a sign, so that players can talk about it.
import icons
import ../../share/grid { Grid, House }

// These are the city's houses, row by row. A smaller town is the north-west part of the city.
pub table Landmark | label: Str | sign: icons.Drawing {
  bakery           | "Bakery"   | icons.croissant
  library          | "Library"  | icons.book_open
  florist          | "Florist"  | icons.flower_2
  barber           | "Barber"   | icons.scissors
  school           | "School"   | icons.graduation_cap
  cinema           | "Cinema"   | icons.clapperboard
  cafe             | "Café"     | icons.coffee
  bank             | "Bank"     | icons.piggy_bank
  clinic           | "Clinic"   | icons.stethoscope
  forge            | "Forge"    | icons.anvil
  gallery          | "Gallery"  | icons.palette
  theater          | "Theater"  | icons.drama
  dairy            | "Dairy"    | icons.milk
  inn              | "Inn"      | icons.bed_double
  chapel           | "Chapel"   | icons.bell
  mill             | "Mill"     | icons.wheat
  garage           | "Garage"   | icons.wrench
  tailor           | "Tailor"   | icons.shirt
  grocer           | "Grocer"   | icons.carrot
  pub              | "Pub"      | icons.beer
  gym              | "Gym"      | icons.dumbbell
  vet              | "Vet"      | icons.paw_print
  museum           | "Museum"   | icons.landmark
  post             | "Post"     | icons.mail
  pizzeria         | "Pizzeria" | icons.pizza
  jeweler          | "Jeweler"  | icons.gem
  optician         | "Optician" | icons.glasses
  arcade           | "Arcade"   | icons.gamepad_2
  laundry          | "Laundry"  | icons.washing_machine
  station          | "Station"  | icons.train_front
  radio            | "Radio"    | icons.radio
  winery           | "Winery"   | icons.grape
  court            | "Court"    | icons.scale
  diner            | "Diner"    | icons.utensils
  lab              | "Lab"      | icons.flask_conical
  studio           | "Studio"   | icons.camera
  kennel           | "Kennel"   | icons.dog
  nursery          | "Nursery"  | icons.baby
  deli             | "Deli"     | icons.sandwich
  opera            | "Opera"    | icons.music
  printer          | "Printer"  | icons.newspaper
  gelato           | "Gelato"   | icons.ice_cream_cone
}

pub fn Landmark.at(house: House) -> Landmark {
  Landmark.all[house.row * Grid.city.columns + house.column]
}

test "every house of every town has a name of its own" (grid: Grid) {
  expect Set.of(grid.houses().map(house => Text(Landmark.at(house).label))).size
    == grid.houses().size
}
