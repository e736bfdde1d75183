// The helpers that the tests of several files use.

package crewsim

import (
	"encoding/json"
	"errors"
	"reflect"
	"slices"
	"testing"
)

func mustSimulate(t *testing.T, portfolio Portfolio) *Report {
	t.Helper()
	report, err := Simulate(portfolio)
	if err != nil {
		t.Fatal(err)
	}
	return report
}

func expectEqual[T any](t *testing.T, got, want T) {
	t.Helper()
	if !reflect.DeepEqual(got, want) {
		t.Errorf("\n got %+v\nwant %+v", got, want)
	}
}

func expectBothRefuse(t *testing.T, portfolio Portfolio, message string) {
	t.Helper()
	_, err := Simulate(portfolio)
	expectRefusal(t, err, message)
	_, err = SimulateJSON(toJSON(portfolio))
	expectRefusal(t, err, message)
}

func expectRefusal(t *testing.T, err error, message string) {
	t.Helper()
	var refusal *InputError
	if !errors.As(err, &refusal) || refusal.Message != message {
		t.Errorf("got %v, want a refusal that says: %s", err, message)
	}
}

// expectList checks one field of the report, both in JSON and typed. An empty list isn't null.
func expectList(t *testing.T, portfolio Portfolio, field, want string) {
	t.Helper()
	reply, err := SimulateJSON(toJSON(portfolio))
	expectEqual(t, err, nil)
	for _, report := range [][]byte{reply, toJSON(mustSimulate(t, portfolio))} {
		var fields map[string]json.RawMessage
		expectEqual(t, json.Unmarshal(report, &fields), nil)
		if got := string(fields[field]); got != want {
			t.Errorf("%s is `%s`, want `%s`", field, got, want)
		}
	}
}

func toJSON(value any) []byte {
	text, err := json.Marshal(value)
	if err != nil {
		panic(err)
	}
	return text
}

// resumed returns a copy of the portfolio that begins on the day after the report, from its statuses.
func resumed(t *testing.T, portfolio Portfolio, report *Report) Portfolio {
	t.Helper()
	evening, err := report.LastDay.Time()
	expectEqual(t, err, nil)
	portfolio.FirstDay = DateOf(evening.AddDate(0, 0, 1))
	portfolio.Tasks = slices.Clone(portfolio.Tasks)
	for i, task := range report.Tasks {
		portfolio.Tasks[i].Status = task.Status
	}
	return portfolio
}

// namesIn finds every id and trade in a portfolio or a report, including fields that are added later.
func namesIn(value reflect.Value) (names []*string) {
	switch value.Kind() {
	case reflect.Pointer:
		return namesIn(value.Elem())
	case reflect.Struct:
		for i := range value.NumField() {
			names = append(names, namesIn(value.Field(i))...)
		}
	case reflect.Slice:
		for i := range value.Len() {
			names = append(names, namesIn(value.Index(i))...)
		}
	case reflect.String:
		if name, ok := value.Addr().Interface().(*string); ok && *name != "" {
			return []*string{name}
		}
	}
	return names
}
