// Proves of whole runs that assignments never draw on defects that are still undiscovered.

part of simulation

// Plays a plan twice, with any two sets of hidden defects. Every task does the same thing in both
// runs, up to and including the first day on which an inspection comes out differently.
pub proof fn hidden_defects_change_no_run(
  plan: Plan,
  one: Defects,
  other: Defects,
  start: [Progress],
  first_day: Date,
  last_day: Date,
) {
  require one.covers(plan), other.covers(plan), fits(plan, start), first_day <= last_day
  claim if play(plan, one, start, first_day, last_day) returns one_run {
    if play(plan, other, start, first_day, last_day) returns other_run {
      agree_until_told_apart(one_run, other_run)
    }
  }

  if play(plan, one, start, first_day, last_day) returns one_run {
    if play(plan, other, start, first_day, last_day) returns other_run {
      runs_agree(plan, one_run, other_run, last_day)
    }
  }
}

// Two runs with the same inspections end with the same board, whatever defects each still hides. So
// the statuses tell nothing of those.
pub proof fn statuses_keep_the_secret(plan: Plan, one: History, other: History, last_day: Date) {
  require one.is_run_of(plan), other.is_run_of(plan), one.first_day == other.first_day
  require one.start == other.start, one.inspections == other.inspections
  require one.ends_on_time(last_day), other.ends_on_time(last_day)
  claim one.board == other.board

  n = one.diary.size - 1
  days_agree(plan, one, other, last_day, n)
  held_on_is_in_diary(plan, one.start, one.first_day, one.diary, n)
  held_on_is_in_diary(plan, other.start, other.first_day, other.diary, n)
  evenings_agree(plan, one.diary[n], other.diary[n])
}

pub spec fn agree_until_told_apart(one: History, other: History) -> Bool {
  one.timelines.size == other.timelines.size and every i, timeline in one.timelines {
    every n, activity in days_of(timeline.spans) {
      if have_same_inspections(one, other, n) {
        days_of(other.timelines[i].spans).get(n) == activity
      }
    }
  }
}

// The first so many days had the same inspections, with the same results.
pub spec fn have_same_inspections(one: History, other: History, day_count: Int) -> Bool {
  every n in 0..day_count {
    held_on(one.inspections, one.first_day, n) == held_on(other.inspections, other.first_day, n)
  }
}

pub spec fn held_on(inspections: [Inspection], first_day: Date, n: Int) -> [Inspection] {
  inspections.filter(held => time.days_between(first_day, held.date) == n)
}

proof fn runs_agree(plan: Plan, one: History, other: History, last_day: Date) {
  require one.is_run_of(plan), other.is_run_of(plan), one.first_day == other.first_day
  require one.start == other.start
  require one.ends_on_time(last_day), other.ends_on_time(last_day)
  claim agree_until_told_apart(one, other)

  prove every n in 0..one.diary.size {
    if have_same_inspections(one, other, n) {
      n < other.diary.size and one.diary[n].activities == other.diary[n].activities
    }
  } by {
    days_agree(plan, one, other, last_day, n)
  }
}

proof fn days_agree(plan: Plan, one: History, other: History, last_day: Date, n: Int) {
  require one.is_run_of(plan), other.is_run_of(plan), one.first_day == other.first_day
  require one.start == other.start
  require one.ends_on_time(last_day), other.ends_on_time(last_day)
  require 0 <= n < one.diary.size, have_same_inspections(one, other, n)
  claim n < other.diary.size and begin_alike(one.diary[n], other.diary[n])
  decreases n

  if n > 0 {
    days_agree(plan, one, other, last_day, n - 1)
    held_on_is_in_diary(plan, one.start, one.first_day, one.diary, n - 1)
    held_on_is_in_diary(plan, other.start, other.first_day, other.diary, n - 1)
    evenings_agree(plan, one.diary[n - 1], other.diary[n - 1])
  }

  mornings_agree(plan, one.diary[n], other.diary[n])
}

spec fn begin_alike(one: Entry, other: Entry) -> Bool {
  one.day == other.day and one.morning == other.morning and one.activities == other.activities
}

proof fn mornings_agree(plan: Plan, one: Entry, other: Entry) {
  require one.is_lawful(plan), other.is_lawful(plan)
  require one.day.is_as_planned(plan), other.day.is_as_planned(plan), one.day.date == other.day.date
  require one.morning == other.morning
  claim begin_alike(one, other)
}

proof fn evenings_agree(plan: Plan, one: Entry, other: Entry) {
  require one.is_lawful(plan), other.is_lawful(plan)
  require begin_alike(one, other), one.inspections == other.inspections
  claim one.evening == other.evening

  // The same shifts give the same afternoon.
  prove one.afternoon == other.afternoon

  // The same inspections announce the same verdicts.
  prove one.verdicts == other.verdicts
}

proof fn held_on_is_in_diary(
  plan: Plan,
  start: [Progress],
  first_day: Date,
  diary: [Entry],
  n: Int,
) {
  require is_diary(plan, start, first_day, diary), n >= 0
  claim held_on(diary.flat_map(entry => entry.inspections), first_day, n)
    == if n < diary.size { diary[n].inspections } else { [] }
  decreases diary.size

  if diary.last() is some(entry) {
    earlier = diary[..diary.size - 1]
    held_on_is_in_diary(plan, start, first_day, earlier, n)

    // The last day's inspections all have its date, so they're all kept or all left out.
    prove every held in entry.inspections {
      time.days_between(first_day, held.date) == earlier.size
    }

    // This step keeps the search short.
    prove held_on(entry.inspections, first_day, n)
      == if n == earlier.size { entry.inspections } else { [] }
  }
}
