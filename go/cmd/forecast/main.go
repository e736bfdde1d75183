// Forecast plays a sample portfolio, and prints what a project office would want to know.
package main

import (
	"cmp"
	"flag"
	"fmt"
	"io"
	"log"
	"maps"
	"os"
	"slices"
	"text/tabwriter"

	"crewsim"
)

// How many seeds the odds are taken over.
const runs = 500

func main() {
	seed := flag.Uint64("seed", 2, "decides which work is faulty")
	flag.Parse()
	if err := forecast(os.Stdout, *seed); err != nil {
		log.Fatal(err)
	}
}

func forecast(out io.Writer, seed uint64) error {
	report, err := crewsim.Simulate(samplePortfolio(seed))
	if err != nil {
		return err
	}
	table := tabwriter.NewWriter(out, 0, 0, 3, ' ', 0)
	printFinishes(table, report)
	printFailures(table, report)
	printWaits(table, report)
	if err := printOdds(table); err != nil {
		return err
	}
	if err := printPromises(table); err != nil {
		return err
	}
	return table.Flush()
}

func printFinishes(out io.Writer, report *crewsim.Report) {
	fmt.Fprintln(out, "Project\tReported finish\tTrue finish\tAccepted\tMost overstated")
	for _, project := range report.Projects {
		gap := 0
		for day, reported := range project.ReportedHours {
			gap = max(gap, reported-project.TrueHours[day])
		}
		fmt.Fprintf(out, "%s\t%s\t%s\t%s\tby %d%% of the work\n", project.ID, cmp.Or(project.ReportedFinish, "-"),
			cmp.Or(project.TrueFinish, "-"), cmp.Or(project.Accepted, "-"), 100*gap/project.TotalHours)
	}
}

func printFailures(out io.Writer, report *crewsim.Report) {
	fmt.Fprintln(out, "\nFailed inspection\tOn\tTasks reopened\tHours lost")
	for _, inspection := range report.Inspections {
		if inspection.IsPassed {
			continue
		}
		hours := 0
		for _, task := range inspection.Reopened {
			hours += task.HoursLost
		}
		fmt.Fprintf(out, "%s\t%s\t%d\t%d\n", inspection.Task, inspection.Date, len(inspection.Reopened), hours)
	}
}

func printWaits(out io.Writer, report *crewsim.Report) {
	days, heatLoss := map[crewsim.Cause]int{}, 0
	for _, task := range report.Tasks {
		heatLoss += task.HoursLostToHeat
		for cause, count := range task.WaitingDays {
			days[cause] += count
		}
	}
	fmt.Fprintln(out, "\nCause of waiting\tTask days")
	for _, cause := range slices.Sorted(maps.Keys(days)) {
		fmt.Fprintf(out, "%s\t%d\n", cause, days[cause])
	}
	fmt.Fprintf(out, "\nShorter days in the hot season cost %d crew hours.\n", heatLoss)
}

// One seed is only one possible future, so a date to plan by has to come from many.
func printOdds(out io.Writer) error {
	const unfinished crewsim.Date = "unfinished" // It sorts after every date.
	finishes := map[string][]crewsim.Date{}
	for seed := range uint64(runs) {
		report, err := crewsim.Simulate(samplePortfolio(seed))
		if err != nil {
			return err
		}
		for _, project := range report.Projects {
			finishes[project.ID] = append(finishes[project.ID], cmp.Or(project.TrueFinish, unfinished))
		}
	}
	fmt.Fprintf(out, "\nTrue finish over %d seeds\tAt best\tHalf by\t9 in 10 by\n", runs)
	for _, project := range samplePortfolio(0).Projects {
		dates := slices.Sorted(slices.Values(finishes[project.ID]))
		fmt.Fprintf(out, "%s\t%s\t%s\t%s\n", project.ID, dates[0], dates[runs/2-1], dates[runs*9/10-1])
	}
	return nil
}

// printPromises plays on from today's statuses, to see how often each contractor keeps its word.
func printPromises(out io.Writer) error {
	kept := map[string]int{}
	for seed := range uint64(runs) {
		report, err := crewsim.Simulate(sampleUnderWay(seed))
		if err != nil {
			return err
		}
		for _, project := range report.Projects {
			if meets(project.TrueFinish, promises[project.ID]) {
				kept[project.ID]++
			}
		}
	}
	fmt.Fprintf(out, "\nFrom the status on %s\tPromised\tTruly finished by then\n", today)
	for _, project := range sampleUnderWay(0).Projects {
		share := 100 * float64(kept[project.ID]) / runs
		fmt.Fprintf(out, "%s\t%s\tin %.1f%% of %d seeds\n", project.ID, promises[project.ID], share, runs)
	}
	return nil
}

// A project that never finished has an empty date, which would sort before any promise.
func meets(finish, promised crewsim.Date) bool { return finish != "" && finish <= promised }
