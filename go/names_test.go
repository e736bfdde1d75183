package crewsim

import "testing"

func TestTradesInWindows1256AreRefused(t *testing.T) {
	const carpenter, smith = "\xe4\xcc\xc7\xd1", "\xcd\xcf\xc7\xcf" // نجار and حداد
	portfolio := school()
	portfolio.Crews[0].Trade = carpenter
	portfolio.Tasks[0].Trade, portfolio.Tasks[1].Trade = smith, smith
	_, err := Simulate(portfolio)
	expectRefusal(t, err, `"crews[0].trade": must be in UTF-8`)
}
