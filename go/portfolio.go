package crewsim

import "time"

// A Date is Gregorian, and is written as "2027-03-01", so dates sort as strings do.
// One before 1900-01-01 is refused, since it's likely to be Hijri. The empty Date means none.
type Date string

// DateOf returns the date of t in t's own time zone.
func DateOf(t time.Time) Date { return Date(t.Format(time.DateOnly)) }

// Time returns the start of the day in UTC.
func (d Date) Time() (time.Time, error) { return time.Parse(time.DateOnly, string(d)) }

// A Portfolio is everything that a run depends on. Its parts name each other by ID.
type Portfolio struct {
	// Seed decides which work is faulty.
	Seed     uint64 `json:"seed"`
	FirstDay Date   `json:"first_day"`
	// Play stops after LastDay, even if work is left. It can be at most 11,000 days after FirstDay.
	LastDay Date `json:"last_day"`
	// If HotSeason is nil, outdoor work is capped at 5 hours from 15 June to 15 September.
	HotSeason *HotSeason `json:"hot_season,omitempty"`
	Calendars []Calendar `json:"calendars,omitempty"`
	Crews     []Crew     `json:"crews,omitempty"`
	Projects  []Project  `json:"projects,omitempty"`
	Tasks     []Task     `json:"tasks,omitempty"`
}

// A HotSeason caps outdoor work from First to Last of every year, including both.
// An OutdoorHours of 0 stops outdoor work, and 24 lifts the cap.
type HotSeason struct {
	First        MonthDay `json:"first"`
	Last         MonthDay `json:"last"`
	OutdoorHours int      `json:"outdoor_hours"`
}

// A MonthDay is a day that comes round every year.
type MonthDay struct {
	Month time.Month `json:"month"`
	Day   int        `json:"day"`
}

// A Calendar is the working time of a site or a crew.
type Calendar struct {
	ID     string  `json:"id"`
	Week   Week    `json:"week"`
	Limits []Limit `json:"limits,omitempty"`
}

// A Week has the hours of each ordinary day, from 0 to 24.
type Week struct {
	Sunday    int `json:"sunday"`
	Monday    int `json:"monday"`
	Tuesday   int `json:"tuesday"`
	Wednesday int `json:"wednesday"`
	Thursday  int `json:"thursday"`
	Friday    int `json:"friday"`
	Saturday  int `json:"saturday"`
}

// A Limit shortens the days from First to Last, including both: to 6 hours in Ramadan, say,
// or to 0 over Eid. Where limits overlap, the strictest wins.
type Limit struct {
	First    Date `json:"first"`
	Last     Date `json:"last"`
	MaxHours int  `json:"max_hours"`
}

// A Crew can be sent to any task of its trade, in any project.
type Crew struct {
	ID       string `json:"id"`
	Trade    string `json:"trade"`
	Calendar string `json:"calendar"`
}

// A Project is a site, which is open when its Calendar says.
type Project struct {
	ID       string `json:"id"`
	Calendar string `json:"calendar"`
	// A project with a higher Priority gets crews first.
	Priority int `json:"priority,omitempty"`
}

// A Task is work for one crew at a time. Its ID is unique in the whole portfolio. Some crew must
// have its Trade, unless it starts out accepted, and so does everything that it's built on.
type Task struct {
	ID        string `json:"id"`
	Project   string `json:"project"`
	Trade     string `json:"trade"`
	Hours     int    `json:"hours"`
	IsOutdoor bool   `json:"is_outdoor,omitempty"`
	// Prerequisites are the tasks that this one is built on, which may be in other projects.
	Prerequisites []string `json:"prerequisites,omitempty"`
	EarliestStart Date     `json:"earliest_start,omitempty"`
	// InspectionDelayDays counts calendar days from its finish. With 0, it's inspected that evening.
	InspectionDelayDays int `json:"inspection_delay_days,omitempty"`
	// DefectChance is how likely it is to fail each inspection, from 0 to 1.
	DefectChance float64 `json:"defect_chance,omitempty"`
	// The last ReworkHours of its Hours are lost when it's reopened. If this is 0, they all are.
	ReworkHours int `json:"rework_hours,omitempty"`
	// Status is where it stood on the evening before FirstDay, so its dates must be earlier than that.
	Status Status `json:"status,omitzero"`
}

// A Status is where a task stands on an evening, as far as the people on site know.
// The zero Status is that of a task that hasn't begun.
type Status struct {
	// HoursDone were reported and not sent back.
	HoursDone int `json:"hours_done,omitempty"`
	// HoursToRedo were sent back, and haven't been made up yet.
	HoursToRedo int `json:"hours_to_redo,omitempty"`
	// Inspections is how many it has had, passed or failed. A portfolio can give at most 1,000,000.
	Inspections int `json:"inspections,omitempty"`
	// FinishedOn is when it last got all of its hours. It's empty unless it has them all.
	FinishedOn Date `json:"finished_on,omitempty"`
	// AcceptedOn is when it passed, if it stands accepted.
	AcceptedOn Date `json:"accepted_on,omitempty"`
	// LastCrew is the ID of the crew that last worked on it, which needn't be in the portfolio any more.
	LastCrew string `json:"last_crew,omitempty"`
}
