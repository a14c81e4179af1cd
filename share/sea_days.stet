// The calendar days that an observer has spent at sea. A day is a `time.Date`'s day number.

pub type SeaDays { pub readonly days: List<Int> = [] }
  // The days are in order, and none is there twice.
  claim every i in 0..@days.size {
    every j in i + 1..@days.size { @days[i] < @days[j] }
  }

pub fn SeaDays.new() -> SeaDays { SeaDays {} }

pub fn SeaDays.on(days: [Int]) -> SeaDays {
  var at_sea = SeaDays()
  for day in days { at_sea.add_day(day) }
  at_sea
}

// Adds a trip's days, including the first and the last.
pub fn SeaDays.add(edit self, first: Int, last: Int) {
  claim every day: Int {
    @days.has(day) == ((old @days).has(day) or first <= day <= last)
  }

  for day in first..=last { @add_day(day) }
}

pub fn SeaDays.add_except(edit self, first: Int, last: Int, left_out: SeaDays) {
  claim every day: Int {
    @days.has(day)
      == ((old @days).has(day) or (first <= day <= last and not left_out.days.has(day)))
  }

  for day in first..=last {
    if not left_out.has(day) { @add_day(day) }
  }
}

// This is quicker than `days.has`.
pub fn SeaDays.has(self, day: Int) -> Bool {
  claim result == @days.has(day)

  @days.get(@days.partition_point(other => other < day)) == day
}

fn SeaDays.add_day(edit self, day: Int) {
  claim every other: Int { @days.has(other) == ((old @days).has(other) or other == day) }

  position = @days.partition_point(other => other < day)
  if @days.get(position) != day { @days.insert(position, day) }
}

// How many of the days fall after `start`, up to and including `end`.
pub fn SeaDays.count_after(self, start: Int, end: Int) -> Size {
  claim result == @days.count(day => start < day <= end)

  if end <= start { return 0 }
  @days.partition_point(day => day <= end) - @days.partition_point(day => day <= start)
}

// Goes through the calendar from `first` until `end`, and counts each day that was spent at sea.
pub spec fn SeaDays.on_calendar(self, first: Int, end: Int) -> Int {
  range_list(first, end).count(day => @days.has(day))
}

// Whether the two have the same sea days before `end`.
pub spec fn SeaDays.agrees_before(self, other: SeaDays, end: Int) -> Bool {
  (every day in @days { day >= end or other.days.has(day) })
    and every day in other.days { day >= end or @days.has(day) }
}

pub proof fn each_day_counts_once(at_sea: SeaDays, start: Int, end: Int) {
  require start <= end
  decreases end - start

  claim at_sea.days.count(day => start < day <= end) == at_sea.on_calendar(start + 1, end + 1)

  if start < end { each_day_counts_once(at_sea, start, end - 1) }
}

test "a day that two trips touch counts once" {
  var at_sea = SeaDays()
  at_sea.add(5, 8)
  at_sea.add(1, 5)
  at_sea.add(2, 3)
  expect at_sea.days == [1, 2, 3, 4, 5, 6, 7, 8]
  expect at_sea.count_after(0, 8) == 8 and at_sea.count_after(4, 6) == 2
}
