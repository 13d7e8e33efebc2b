// Who lives in the dungeon or calls on it, and where they need to get to.
import ./cell { Cell }

pub table Resident | title: Str          | is_monster: Bool {
  troll            | "Mungo the troll"   | true
  slime            | "Dollop the slime"  | true
  dragon           | "Cinder the dragon" | true
  skeleton         | "Old Clatter"       | true
  knight           | "Dame Brisk"        | false
  wizard           | "Wizard Fennel"     | false
  pedlar           | "Morel the pedlar"  | false
  jack             | "A boy called Jack" | false
}

// Each place has a mark in a level's plan.
pub table Place | mark: u8 | label: Str {
  entrance      | 'e'      | "Entrance"
  larder        | 'k'      | "Larder"
  library       | 'l'      | "Library"
  treasury      | 'g'      | "Treasury"
  den           | 'a'      | "Den"
  pool          | 'p'      | "Pool"
  lair          | 'r'      | "Lair"
  crypt         | 'c'      | "Crypt"
}

// A resident sets off on the first evening that the way is open, and gives up after the last day.
pub data Errand { resident: Resident, from: Place, to: Place, first_day: Int, last_day: Int }

pub type Outcome = waiting | walked(day: Int, route: List<Cell>) | missed

pub fn Errand.is_due(self, day: Int) -> Bool { @first_day <= day <= @last_day }

// A monster has two days to get to each of its meals.
pub fn meals(resident: Resident, home: Place, first_days: [Int]) -> List<Errand> {
  first_days.map(day => Errand {
    resident,
    from: home,
    to: :larder,
    first_day: day,
    last_day: day + 1,
  })
}

pub fn visit(resident: Resident, to: Place, first_day: Int, last_day: Int) -> List<Errand> {
  [Errand { resident, from: :entrance, to, first_day, last_day }]
}
