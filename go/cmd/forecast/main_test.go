package main

import (
	"log"
	"os"
)

// This also pins what a seed means, so that a new build can't quietly change a saved forecast.
func Example() {
	if err := forecast(os.Stdout, 2); err != nil {
		log.Fatal(err)
	}
	// Output:
	// Project           Reported finish   True finish   Accepted     Most overstated
	// Riyadh hospital   2027-09-11        2027-09-11    2027-10-09   by 16% of the work
	// Kharj school      2027-10-14        2028-01-09    2028-02-06   by 6% of the work
	// Diriyah clinic    2028-03-01        2028-04-12    2028-05-10   by 30% of the work
	//
	// Failed inspection          On           Tasks reopened   Hours lost
	// Riyadh hospital/roof       2027-07-06   1                80
	// Riyadh hospital/services   2027-07-29   1                160
	// Kharj school/roof          2027-08-28   1                80
	// Diriyah clinic/frame       2027-10-19   3                312
	// Kharj school/finishes      2027-11-11   1                100
	// Diriyah clinic/frame       2027-12-15   3                440
	// Kharj school/finishes      2027-12-25   1                100
	// Diriyah clinic/services    2028-03-05   2                260
	//
	// Cause of waiting   Task days
	// crews_busy         163
	// inspection         757
	// prerequisite       2169
	// rework             294
	// site_closed        189
	//
	// Shorter days in the hot season cost 396 crew hours.
	//
	// True finish over 500 seeds   At best      Half by      9 in 10 by
	// Riyadh hospital              2027-07-31   2027-09-06   2027-11-14
	// Kharj school                 2027-08-17   2027-10-26   2028-01-05
	// Diriyah clinic               2027-11-25   2028-01-18   2028-03-26
	//
	// From the status on 2027-07-04   Promised     Truly finished by then
	// Riyadh hospital                 2027-09-30   in 82.4% of 500 seeds
	// Kharj school                    2027-11-30   in 28.8% of 500 seeds
	// Diriyah clinic                  2028-01-31   in 30.0% of 500 seeds
}
