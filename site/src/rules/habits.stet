// The crawler's habits, each of which has a switch on the page.

pub table Habit     | label: Str                 | is_on_at_first: Bool | hint: Str {
  learns_rates      | "Learn change rates"       | true                 | "Return sooner to pages that keep changing, or have moved."
  weighs_readers    | "Weigh by readers"         | true                 | "Guard the pages that most searches end at."
  excludes_families | "Exclude endless families" | true                 | "Give up on addresses that only show duplicates."
  retires_addresses | "Retire old addresses"     | false                | "Stop going back to addresses that redirect."
}

const habit_count = Habit.all.size

// `switches` says which habits are on, in the table's order.
pub data Habits { switches: [Bool; habit_count] }

// With every habit off, a crawler goes round all of its addresses in order.
pub const no_habits = Habits { switches: [false; habit_count] }

pub const first_habits = Habits.of(Habit.all.filter(habit => habit.is_on_at_first))

// Just these are on.
pub fn Habits.of(chosen: [Habit]) -> Habits {
  var habits = no_habits
  for habit in chosen { habits = habits.switched(habit, true) }
  habits
}

pub fn Habits.has(self, habit: Habit) -> Bool { @switches[Int(habit)] }

pub fn Habits.switched(self, habit: Habit, is_on: Bool) -> Habits {
  // Each switch works its own habit, and no other.
  claim every other: Habit {
    result.has(other) == if other == habit { is_on } else { @has(other) }
  }

  var habits = self
  habits.switches[Int(habit)] = is_on
  habits
}

expect Habit.all.map(habit => first_habits.has(habit)) == [true, true, true, false]
expect not Habit.all.any(habit => no_habits.has(habit))
