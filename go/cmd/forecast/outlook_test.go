package main

import (
	"slices"
	"testing"

	"crewsim"
)

func TestPromiseIsMetOnItsDayButNotByUnfinishedWork(t *testing.T) {
	for finish, want := range map[crewsim.Date]bool{"2027-09-29": true, "2027-09-30": true, "2027-10-01": false, "": false} {
		if got := meets(finish, "2027-09-30"); got != want {
			t.Errorf("a finish of %q: got %v, want %v", finish, got, want)
		}
	}
}

func TestUnfinishedRunsCountAsLaterThanAnyDate(t *testing.T) {
	finishes := outlook{"", "9999-12-31", "2027-09-30", "2027-09-01"}
	slices.SortFunc(finishes, compareFinishes)
	if got := finishes.atBest(); got != "2027-09-01" {
		t.Errorf("at best: got %q", got)
	}
	for percent, want := range map[int]crewsim.Date{1: "2027-09-01", 50: "2027-09-30", 51: "9999-12-31", 76: "", 100: ""} {
		if got := finishes.percentile(percent); got != want {
			t.Errorf("%d%% of the runs: got %q, want %q", percent, got, want)
		}
	}
	if got := finishes.percentMeeting("9999-12-31"); got != 75 {
		t.Errorf("got %v%% by the last date, want 75%%", got)
	}
}
