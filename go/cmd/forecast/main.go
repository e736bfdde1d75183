// Forecast plays a sample portfolio, and prints what a project office would want to know.
package main

import (
	"cmp"
	"flag"
	"fmt"
	"io"
	"log"
	"maps"
	"os"
	"slices"
	"text/tabwriter"

	"crewsim"
)

// How many seeds the odds are taken over.
const runs = 500

func main() {
	seed := flag.Uint64("seed", 2, "decides which work is faulty")
	flag.Parse()
	if err := forecast(os.Stdout, *seed); err != nil {
		log.Fatal(err)
	}
}

func forecast(out io.Writer, seed uint64) error {
	portfolio := samplePortfolio(seed)
	report, err := crewsim.Simulate(portfolio)
	if err != nil {
		return err
	}
	fromStart, err := outlooksOf(portfolio, runs)
	if err != nil {
		return err
	}
	fromToday, err := outlooksOf(sampleUnderWay(seed), runs)
	if err != nil {
		return err
	}

	table := tabwriter.NewWriter(out, 0, 0, 3, ' ', 0)
	printFinishes(table, report)
	printFailures(table, report)
	printWaits(table, report)
	printOdds(table, portfolio.Projects, fromStart)
	printPromises(table, portfolio.Projects, fromToday)
	return table.Flush()
}

func printFinishes(out io.Writer, report *crewsim.Report) {
	fmt.Fprintln(out, "Project\tReported finish\tTrue finish\tAccepted\tMost overstated")
	for _, project := range report.Projects {
		gap := 0
		for day, reported := range project.ReportedHours {
			gap = max(gap, reported-project.TrueHours[day])
		}
		fmt.Fprintf(out, "%s\t%s\t%s\t%s\tby %d%% of the work\n", project.ID, cmp.Or(project.ReportedFinish, "-"),
			cmp.Or(project.TrueFinish, "-"), cmp.Or(project.Accepted, "-"), 100*gap/project.TotalHours)
	}
}

func printFailures(out io.Writer, report *crewsim.Report) {
	fmt.Fprintln(out, "\nFailed inspection\tOn\tTasks reopened\tHours lost")
	for _, inspection := range report.Inspections {
		if inspection.IsPassed {
			continue
		}
		hours := 0
		for _, task := range inspection.Reopened {
			hours += task.HoursLost
		}
		fmt.Fprintf(out, "%s\t%s\t%d\t%d\n", inspection.Task, inspection.Date, len(inspection.Reopened), hours)
	}
}

func printWaits(out io.Writer, report *crewsim.Report) {
	days, heatLoss := map[crewsim.Cause]int{}, 0
	for _, task := range report.Tasks {
		heatLoss += task.HoursLostToHeat
		for cause, count := range task.WaitingDays {
			days[cause] += count
		}
	}
	fmt.Fprintln(out, "\nCause of waiting\tTask days")
	for _, cause := range slices.Sorted(maps.Keys(days)) {
		fmt.Fprintf(out, "%s\t%d\n", cause, days[cause])
	}
	fmt.Fprintf(out, "\nShorter days in the hot season cost %d crew hours.\n", heatLoss)
}

func printOdds(out io.Writer, projects []crewsim.Project, outlooks map[string]outlook) {
	fmt.Fprintf(out, "\nTrue finish over %d seeds\tAt best\tHalf by\t9 in 10 by\n", runs)
	for _, project := range projects {
		finishes := outlooks[project.ID]
		fmt.Fprintf(out, "%s\t%s\t%s\t%s\n", project.ID, cmp.Or(finishes.atBest(), "unfinished"),
			cmp.Or(finishes.percentile(50), "unfinished"), cmp.Or(finishes.percentile(90), "unfinished"))
	}
}

// printPromises shows how often each contractor keeps its word, going by today's statuses.
func printPromises(out io.Writer, projects []crewsim.Project, outlooks map[string]outlook) {
	fmt.Fprintf(out, "\nFrom the status on %s\tPromised\tTruly finished by then\n", today)
	for _, project := range projects {
		promised := promises[project.ID]
		share := outlooks[project.ID].percentMeeting(promised)
		fmt.Fprintf(out, "%s\t%s\tin %.1f%% of %d seeds\n", project.ID, promised, share, runs)
	}
}
