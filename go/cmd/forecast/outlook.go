// One seed is only one possible future, so a date to plan by has to come from many. This file turns
// many seeds into a forecast. It needs nothing else from the sample, so a service can copy it.

package main

import (
	"cmp"
	"slices"

	"crewsim"
)

// An outlook has one project's true finish in each of many runs, earliest first.
// A run in which it didn't finish has an empty date, and those come last.
type outlook []crewsim.Date

// outlooksOf plays the portfolio with each seed from 0 to runs-1, in place of its own seed.
// It returns the outlook of each project, by its ID. There must be at least one run.
func outlooksOf(portfolio crewsim.Portfolio, runs int) (map[string]outlook, error) {
	outlooks := map[string]outlook{}
	for seed := range runs {
		portfolio.Seed = uint64(seed)
		report, err := crewsim.Simulate(portfolio)
		if err != nil {
			return nil, err
		}
		for _, project := range report.Projects {
			outlooks[project.ID] = append(outlooks[project.ID], project.TrueFinish)
		}
	}
	for _, finishes := range outlooks {
		slices.SortFunc(finishes, compareFinishes)
	}
	return outlooks, nil
}

func compareFinishes(a, b crewsim.Date) int {
	const never = "never" // It sorts after every date.
	return cmp.Compare(cmp.Or(a, never), cmp.Or(b, never))
}

// atBest returns the earliest finish, which is empty if no run finished.
func (o outlook) atBest() crewsim.Date { return o[0] }

// percentile returns the first day by which at least this percent of the runs had finished, from
// 1 to 100. It's empty if too few of them ever did.
func (o outlook) percentile(percent int) crewsim.Date {
	runs := (len(o)*percent + 99) / 100
	return o[runs-1]
}

// percentMeeting returns the percent of the runs that had finished by the promised day.
func (o outlook) percentMeeting(promised crewsim.Date) float64 {
	kept := 0
	for _, finish := range o {
		if meets(finish, promised) {
			kept++
		}
	}
	return 100 * float64(kept) / float64(len(o))
}

// A project that never finished has an empty date, which would sort before any promise.
func meets(finish, promised crewsim.Date) bool { return finish != "" && finish <= promised }
