package crewsim

// A Report says what happened from FirstDay to LastDay, which is the last day that was played.
type Report struct {
	FirstDay Date `json:"first_day"`
	LastDay  Date `json:"last_day"`
	// IsComplete is false if the portfolio's LastDay came first.
	IsComplete bool `json:"is_complete"`
	// Projects and Tasks are in the portfolio's order.
	Projects []ProjectReport `json:"projects"`
	Tasks    []TaskReport    `json:"tasks"`
	// Inspections are in order of date.
	Inspections []InspectionReport `json:"inspections"`
	// UnneededCrews has the ID of each crew whose Trade no task has, in the portfolio's order.
	// Such a crew is spare, or its trade is misspelled. A task counts even if it's accepted.
	UnneededCrews []string `json:"unneeded_crews"`
	// UnknownCrews has each LastCrew in the given statuses that isn't among the portfolio's Crews,
	// once, in the order of the first task that names it. Such a crew has left, or is misspelled.
	UnknownCrews []string `json:"unknown_crews"`
}

// A ProjectReport has a project's progress. A date that wasn't reached is empty.
// If all of its tasks start out finished, ReportedFinish is their latest FinishedOn. So is TrueFinish,
// unless some of that work will be sent back. Accepted may likewise be before FirstDay.
type ProjectReport struct {
	ID         string `json:"id"`
	TotalHours int    `json:"total_hours"`
	// ReportedHours has the progress at the end of each day, starting with FirstDay.
	// It counts the hours from before the run.
	ReportedHours []int `json:"reported_hours"`
	// TrueHours is the same, less the hours that a hidden defect is going to send back.
	TrueHours []int `json:"true_hours"`
	// ReportedFinish is the first day on which the contractor could say that every task was finished.
	ReportedFinish Date `json:"reported_finish,omitempty"`
	// TrueFinish is the day that it was finished with nothing left to send back.
	TrueFinish Date `json:"true_finish,omitempty"`
	// Accepted is the day that its last task passed inspection, if they all stand accepted at the end.
	Accepted Date `json:"accepted,omitempty"`
}

// A TaskReport accounts for all of a task's days that were played, and no earlier ones.
type TaskReport struct {
	ID string `json:"id"`
	// Each day from FirstDay to LastDay is in exactly one of the Periods.
	Periods         []Period      `json:"periods"`
	WaitingDays     map[Cause]int `json:"waiting_days"`
	HoursWorked     int           `json:"hours_worked"`
	HoursLostToHeat int           `json:"hours_lost_to_heat"`
	// Status is where it stood on the evening of LastDay. It tells nothing of undiscovered defects.
	Status Status `json:"status"`
}

// An InspectionReport is the outcome of inspecting one task.
type InspectionReport struct {
	Date     Date   `json:"date"`
	Task     string `json:"task"`
	IsPassed bool   `json:"is_passed"`
	// Reopened has the tasks that lost hours, starting with the faulty one.
	Reopened []Reopened `json:"reopened"`
}

// Reopened is what one task lost to a failed inspection.
type Reopened struct {
	Task      string `json:"task"`
	HoursLost int    `json:"hours_lost"`
}

// A Period is a run of days on which a task did the same thing. It includes First and Last.
type Period struct {
	First Date  `json:"first"`
	Last  Date  `json:"last"`
	State State `json:"state"`

	// These are for a task that is Working. HeatLossPerDay is how many more hours its crew
	// would have put in outside the hot season.
	Crew           string `json:"crew,omitempty"`
	HoursPerDay    int    `json:"hours_per_day,omitempty"`
	HeatLossPerDay int    `json:"heat_loss_per_day,omitempty"`

	// These are for a task that is Waiting. Blocker is the task that it waits for, if any.
	Cause   Cause  `json:"cause,omitempty"`
	Blocker string `json:"blocker,omitempty"`
}

// A State is what a task does on a day.
type State string

const (
	Working State = "working"
	Waiting State = "waiting"
	Done    State = "done"
)

// A Cause is why a task waited. If several apply, the day is charged to the first of them here.
type Cause string

const (
	Inspection    Cause = "inspection"     // It's finished, and hasn't been inspected yet.
	EarliestStart Cause = "earliest_start" // Its EarliestStart hasn't come.
	Rework        Cause = "rework"         // A prerequisite has hours that were sent back and aren't made up yet.
	Prerequisite  Cause = "prerequisite"   // A prerequisite isn't finished.
	SiteClosed    Cause = "site_closed"    // Its project's calendar has no hours today.
	Heat          Cause = "heat"           // It's outdoors, and the hot season allows no hours.
	CrewsOff      Cause = "crews_off"      // No crew of its trade works today.
	CrewsBusy     Cause = "crews_busy"     // All that do are on tasks that rank higher.
)
