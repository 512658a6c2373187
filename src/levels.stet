// How large and tangled each level's cupboards are. `peaces` is the fewest peaceful arrangements
// that a cupboard may have.
pub table Level | title: Str              | lids: Size | containers: Size | peaces: Size | demands: Size {
  student       | "The Student Shelf"     | 3          | 3                | 3            | 1
  newlyweds     | "The Newlyweds' Drawer" | 4          | 4                | 4            | 2
  office        | "The Office Kitchen"    | 6          | 5                | 6            | 2
  family        | "The Family Cupboard"   | 6          | 7                | 8            | 3
  potluck       | "The Potluck Aftermath" | 8          | 7                | 12           | 3
  grandmother   | "Grandmother's Pantry"  | 9          | 9                | 20           | 4
}

pub const level_count = Level.all.size

pub fn Level.number(self) -> Int { Int(self) + 1 }

pub fn Level.numbered(number: Int) -> Level? {
  Level.all.first_where(level => level.number() == number)
}

pub fn Level.next(self) -> Level? { Level.numbered(@number() + 1) }

expect Level.numbered(1) == :student and Level.numbered(6) == :grandmother
expect Level.numbered(0) is none and Level.numbered(7) is none
