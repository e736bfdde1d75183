package main

import (
	"fmt"

	"crewsim"
)

// The steps of one building. Each is built on the steps that it comes after.
var steps = []struct {
	name, trade  string
	hours        int
	isOutdoor    bool
	defectChance float64
	after        []string
}{
	{"excavation", "earthworks", 120, true, 0.05, nil},
	{"foundations", "concrete", 240, true, 0.20, []string{"excavation"}},
	{"frame", "concrete", 400, true, 0.15, []string{"foundations"}},
	{"roof", "envelope", 160, true, 0.25, []string{"frame"}},
	{"services", "mep", 320, false, 0.30, []string{"frame"}},
	{"finishes", "fit-out", 200, false, 0.10, []string{"roof", "services"}},
}

// samplePortfolio is three buildings that share six crews. Its holidays are only examples.
func samplePortfolio(seed uint64) crewsim.Portfolio {
	portfolio := crewsim.Portfolio{
		Seed:     seed,
		FirstDay: "2027-01-10",
		LastDay:  "2030-12-31",
		Calendars: []crewsim.Calendar{{
			ID:   "six days",
			Week: crewsim.Week{Saturday: 8, Sunday: 8, Monday: 8, Tuesday: 8, Wednesday: 8, Thursday: 8},
			Limits: []crewsim.Limit{
				{First: "2027-02-08", Last: "2027-03-08", MaxHours: 6}, // Ramadan
				{First: "2027-03-09", Last: "2027-03-12", MaxHours: 0}, // Eid al-Fitr
				{First: "2027-05-15", Last: "2027-05-18", MaxHours: 0}, // Eid al-Adha
			},
		}},
		Projects: []crewsim.Project{
			{ID: "Riyadh hospital", Calendar: "six days", Priority: 1},
			{ID: "Kharj school", Calendar: "six days"},
			{ID: "Diriyah clinic", Calendar: "six days", Priority: -1},
		},
	}
	for i, trade := range []string{"earthworks", "concrete", "concrete", "envelope", "mep", "fit-out"} {
		id := fmt.Sprintf("crew %d", i+1)
		portfolio.Crews = append(portfolio.Crews, crewsim.Crew{ID: id, Trade: trade, Calendar: "six days"})
	}
	for _, project := range portfolio.Projects {
		for _, step := range steps {
			task := crewsim.Task{
				ID:                  project.ID + "/" + step.name,
				Project:             project.ID,
				Trade:               step.trade,
				Hours:               step.hours,
				IsOutdoor:           step.isOutdoor,
				InspectionDelayDays: 28,
				DefectChance:        step.defectChance,
				ReworkHours:         step.hours / 2,
			}
			for _, name := range step.after {
				task.Prerequisites = append(task.Prerequisites, project.ID+"/"+name)
			}
			portfolio.Tasks = append(portfolio.Tasks, task)
		}
	}
	return portfolio
}
