package crewsim

import (
	"errors"
	"math/rand/v2"
	"reflect"
	"testing"
	"unicode/utf8"
)

func TestTradesInWindows1256AreRefused(t *testing.T) {
	const carpenter, smith = "\xe4\xcc\xc7\xd1", "\xcd\xcf\xc7\xcf" // نجار and حداد
	portfolio := school()
	portfolio.Crews[0].Trade = carpenter
	portfolio.Tasks[0].Trade, portfolio.Tasks[1].Trade = smith, smith
	_, err := Simulate(portfolio)
	expectRefusal(t, err, `"crews[0].trade": must be in UTF-8`)
}

func addToNames(pointer any, suffix string) {
	for _, name := range namesIn(reflect.ValueOf(pointer)) {
		*name += suffix
	}
}

func TestNamesComeBackUnchangedOrAreRefused(t *testing.T) {
	pieces := []string{"a", " ", "س", "😀", "\x00", "\n", `"`, `\`, "<", "\u2028", "\ufeff", "\ufffd", `\ufffd`,
		"\xd8", "\xb3", "\xff", "\xed\xa0\x80"}
	rng := rand.New(rand.NewPCG(1, 2))
	for range 500 {
		suffix := ""
		for range 1 + rng.IntN(4) {
			suffix += pieces[rng.IntN(len(pieces))]
		}
		portfolio, want := school(), mustSimulate(t, school())
		addToNames(&portfolio, suffix)
		addToNames(want, suffix)
		if utf8.ValidString(suffix) {
			expectEqual(t, mustSimulate(t, portfolio), want)
		} else if _, err := Simulate(portfolio); !errors.As(err, new(*InputError)) {
			t.Fatalf("names that end in %q: got %v, want a refusal", suffix, err)
		}
	}
}

func TestNoNameIsTakenForAnother(t *testing.T) {
	sample := school()
	for i, name := range namesIn(reflect.ValueOf(&sample)) {
		portfolio := school()
		addToNames(&portfolio, string(utf8.RuneError))
		*namesIn(reflect.ValueOf(&portfolio))[i] = *name + "\xff"
		if _, err := Simulate(portfolio); !errors.As(err, new(*InputError)) {
			t.Errorf("name %d (%s): got %v, want a refusal", i, *name, err)
		}
	}
}
