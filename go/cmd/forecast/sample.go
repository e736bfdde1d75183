package main

import (
	"fmt"

	"crewsim"
)

// The steps of one building. Each is built on the steps that it comes after.
var steps = []struct {
	name, trade  string
	hours        int
	isOutdoor    bool
	defectChance float64
	after        []string
}{
	{"excavation", "earthworks", 120, true, 0.05, nil},
	{"foundations", "concrete", 240, true, 0.20, []string{"excavation"}},
	{"frame", "concrete", 400, true, 0.15, []string{"foundations"}},
	{"roof", "envelope", 160, true, 0.25, []string{"frame"}},
	{"services", "mep", 320, false, 0.30, []string{"frame"}},
	{"finishes", "fit-out", 200, false, 0.10, []string{"roof", "services"}},
}

// samplePortfolio is three buildings that share six crews. Its holidays are only examples.
func samplePortfolio(seed uint64) crewsim.Portfolio {
	portfolio := crewsim.Portfolio{
		Seed:     seed,
		FirstDay: "2027-01-10",
		LastDay:  "2030-12-31",
		Calendars: []crewsim.Calendar{{
			ID:   "six days",
			Week: crewsim.Week{Saturday: 8, Sunday: 8, Monday: 8, Tuesday: 8, Wednesday: 8, Thursday: 8},
			Limits: []crewsim.Limit{
				{First: "2027-02-08", Last: "2027-03-08", MaxHours: 6}, // Ramadan
				{First: "2027-03-09", Last: "2027-03-12", MaxHours: 0}, // Eid al-Fitr
				{First: "2027-05-15", Last: "2027-05-18", MaxHours: 0}, // Eid al-Adha
			},
		}},
		Projects: []crewsim.Project{
			{ID: "Riyadh hospital", Calendar: "six days", Priority: 1},
			{ID: "Kharj school", Calendar: "six days"},
			{ID: "Diriyah clinic", Calendar: "six days", Priority: -1},
		},
	}
	for i, trade := range []string{"earthworks", "concrete", "concrete", "envelope", "mep", "fit-out"} {
		id := fmt.Sprintf("crew %d", i+1)
		portfolio.Crews = append(portfolio.Crews, crewsim.Crew{ID: id, Trade: trade, Calendar: "six days"})
	}
	for _, project := range portfolio.Projects {
		for _, step := range steps {
			task := crewsim.Task{
				ID:                  project.ID + "/" + step.name,
				Project:             project.ID,
				Trade:               step.trade,
				Hours:               step.hours,
				IsOutdoor:           step.isOutdoor,
				InspectionDelayDays: 28,
				DefectChance:        step.defectChance,
				ReworkHours:         step.hours / 2,
			}
			for _, name := range step.after {
				task.Prerequisites = append(task.Prerequisites, project.ID+"/"+name)
			}
			portfolio.Tasks = append(portfolio.Tasks, task)
		}
	}
	return portfolio
}

const today crewsim.Date = "2027-07-04"

// What the contractors had reported by the evening before today. A task that isn't here hasn't begun.
var statuses = map[string]crewsim.Status{
	"Riyadh hospital/excavation":  {HoursDone: 120, Inspections: 1, FinishedOn: "2027-01-26", AcceptedOn: "2027-02-23"},
	"Riyadh hospital/foundations": {HoursDone: 240, Inspections: 1, FinishedOn: "2027-03-14", AcceptedOn: "2027-04-11"},
	"Riyadh hospital/frame":       {HoursDone: 400, Inspections: 1, FinishedOn: "2027-05-24", AcceptedOn: "2027-06-21"},
	"Riyadh hospital/roof":        {HoursDone: 160, FinishedOn: "2027-06-20"},
	"Riyadh hospital/services":    {HoursDone: 264},
	"Kharj school/excavation":     {HoursDone: 120, Inspections: 1, FinishedOn: "2027-02-15", AcceptedOn: "2027-03-15"},
	"Kharj school/foundations":    {HoursDone: 240, Inspections: 1, FinishedOn: "2027-06-10"},
	"Kharj school/frame":          {HoursDone: 104},
	"Diriyah clinic/excavation":   {HoursDone: 120, Inspections: 1, FinishedOn: "2027-03-16", AcceptedOn: "2027-04-13"},
	"Diriyah clinic/foundations":  {HoursDone: 150, HoursToRedo: 90, Inspections: 1},
	"Diriyah clinic/frame":        {HoursDone: 160},
}

// The day by which each contractor says that it will finish.
var promises = map[string]crewsim.Date{
	"Riyadh hospital": "2027-09-30",
	"Kharj school":    "2027-11-30",
	"Diriyah clinic":  "2028-01-31",
}

// sampleUnderWay is the same portfolio, from where it stands today.
func sampleUnderWay(seed uint64) crewsim.Portfolio {
	portfolio := samplePortfolio(seed)
	portfolio.FirstDay = today
	for i, task := range portfolio.Tasks {
		portfolio.Tasks[i].Status = statuses[task.ID]
	}
	return portfolio
}
