package crewsim

import (
	"crypto/sha256"
	"flag"
	"fmt"
	"math"
	"math/rand/v2"
	"os"
	"os/exec"
	"runtime"
	"runtime/debug"
	"strings"
	"sync"
	"testing"
	"time"
)

const cores = 4

// inOwnProcess runs a test in a new process that has four cores and may have 100 threads. Running
// out of threads can't be recovered from, and a peak of memory can't be put down to one test.
func inOwnProcess(t *testing.T, test func()) {
	if os.Getenv("CREWSIM_TEST") == t.Name() {
		debug.SetMaxThreads(100)
		test()
		return
	}
	t.Parallel()
	pattern := "^" + strings.ReplaceAll(t.Name(), "/", "$/^") + "$"
	child := exec.Command(os.Args[0], "-test.run", pattern, "-test.timeout", "5m", "-test.v", fmt.Sprint("-callers=", *crowdSize))
	child.Env = append(os.Environ(), "CREWSIM_TEST="+t.Name(), fmt.Sprint("GOMAXPROCS=", cores))
	output, err := child.CombinedOutput()
	switch {
	case err != nil:
		t.Fatalf("%v\n%.1000s", err, output)
	case strings.Contains(string(output), "--- SKIP"):
		t.Skipf("%s", output)
	}
	t.Logf("%s", output)
}

// atOnce lets the callers go together, and returns when they all have.
func atOnce(callers int, call func(caller int)) {
	start := make(chan struct{})
	var group sync.WaitGroup
	for caller := range callers {
		group.Add(1)
		go func() {
			defer group.Done()
			<-start
			call(caller)
		}()
	}
	close(start)
	group.Wait()
}

// An answer is a digest of a report, since thousands are kept, or else an error.
type answer struct {
	digest [sha256.Size]byte
	err    error
}

// Each way makes a request of a portfolio, and returns the call that sends it.
var ways = map[string]func(Portfolio) func() answer{
	"typed": typedCall,
	"JSON":  func(portfolio Portfolio) func() answer { return jsonCall(toJSON(portfolio)) },
}

func typedCall(portfolio Portfolio) func() answer {
	return func() answer {
		report, err := Simulate(portfolio)
		return answer{sha256.Sum256(toJSON(report)), err}
	}
}

func jsonCall(request []byte) func() answer {
	return func() answer {
		reply, err := SimulateJSON(request)
		return answer{sha256.Sum256(reply), err}
	}
}

// peakMemory returns the most bytes that this process has held, in Go's heap or the library's.
func peakMemory(t *testing.T) int {
	status, _ := os.ReadFile("/proc/self/status")
	_, peak, _ := strings.Cut(string(status), "VmHWM:")
	var kilobytes int
	if _, err := fmt.Sscan(peak, &kilobytes); err != nil {
		t.Skip("this system doesn't give a process's peak memory")
	}
	return kilobytes << 10
}

func TestGoroutinesGetTheSameReportsAsOneCaller(t *testing.T) {
	var want [8]*Report
	for seed := range want {
		want[seed] = mustSimulate(t, ministry(2, uint64(seed)))
	}
	atOnce(32, func(caller int) {
		seed := caller % len(want)
		got, err := Simulate(ministry(2, uint64(seed)))
		expectEqual(t, err, nil)
		expectEqual(t, got, want[seed])
		_, err = SimulateJSON(nil)
		expectRefusal(t, err, "must be JSON, but is empty")
	})
}

// This has to be well over the 100 threads. slow/many_calls.sh gives it thousands.
var crowdSize = flag.Int("callers", 600, "how many call at once in TestManyCallersNeedFewThreads")

func TestManyCallersNeedFewThreads(t *testing.T) {
	for name, prepare := range ways {
		t.Run(name, func(t *testing.T) {
			inOwnProcess(t, func() {
				callers := *crowdSize
				calls := make([]func() answer, callers)
				got, alone := make([]answer, callers), make([]answer, callers)
				for seed := range calls {
					calls[seed] = prepare(ministry(1, uint64(seed)))
				}
				atOnce(callers, func(seed int) { got[seed] = calls[seed]() })
				for seed, call := range calls {
					alone[seed] = call()
					expectEqual(t, alone[seed].err, nil)
					expectEqual(t, got[seed], alone[seed])
				}

				// Now every second caller is refused.
				for seed := 1; seed < callers; seed += 2 {
					portfolio := ministry(1, uint64(seed))
					portfolio.Tasks[99].Project = fmt.Sprint("mall ", seed)
					calls[seed] = prepare(portfolio)
				}
				atOnce(callers, func(seed int) { got[seed] = calls[seed]() })
				for seed := 1; seed < callers; seed += 2 {
					expectEqual(t, got[seed-1], alone[seed-1])
					expectRefusal(t, got[seed].err, fmt.Sprintf(`task "0/99" names project "mall %d", which doesn't exist`, seed))
				}
				expectEqual(t, calls[0](), alone[0])
			})
		})
	}
}

func TestTwoHundredCallersNeedLittleMemory(t *testing.T) {
	inOwnProcess(t, func() {
		atOnce(200, func(seed int) {
			_, err := Simulate(ministry(5, uint64(seed)))
			expectEqual(t, err, nil)
		})
		megabytes := peakMemory(t) / 1e6
		t.Logf("the process reached %d MB", megabytes)
		if megabytes >= 400 {
			t.Error("it should stay under 400 MB")
		}
	})
}

// randomCall draws a call that's played, or that's refused at any of the stages that can refuse one.
func randomCall(rng *rand.Rand) func() answer {
	portfolio := ministry(1+rng.IntN(5), rng.Uint64())
	switch rng.IntN(8) {
	case 0:
		portfolio.Tasks[0].Trade = "\xff"
	case 1:
		portfolio.Tasks[0].DefectChance = math.NaN()
		return typedCall(portfolio)
	case 2:
		return jsonCall(toJSON(portfolio)[:rng.IntN(1000)])
	case 3:
		portfolio.Tasks[0].Project = "mall"
	}
	return ways[[]string{"typed", "JSON"}[rng.IntN(2)]](portfolio)
}

// mostInLibrary returns the most calls that were seen in C at one moment, while work ran.
func mostInLibrary(work func()) (most int) {
	done := make(chan struct{})
	go func() {
		defer close(done)
		work()
	}()
	stacks := make([]byte, 1<<20)
	for {
		select {
		case <-done:
			return most
		case <-time.After(5 * time.Millisecond):
			most = max(most, strings.Count(string(stacks[:runtime.Stack(stacks, true)]), "._Cfunc_crewsim_try_"))
		}
	}
}

// With more calls than cores in the library, threads and memory grow with the callers. With fewer,
// cores stand idle. The later crowds show that no kind of call leaves less room for the next.
func TestAnyCrowdIsPlayedOneCallToACore(t *testing.T) {
	inOwnProcess(t, func() {
		rng := rand.New(rand.NewPCG(1, 2))
		for range 3 {
			calls := make([]func() answer, 40+rng.IntN(40))
			got := make([]answer, len(calls))
			for i := range calls {
				calls[i] = randomCall(rng)
			}
			most := mostInLibrary(func() { atOnce(len(calls), func(i int) { got[i] = calls[i]() }) })
			if most != cores {
				t.Errorf("%d of %d calls were in the library at once, on %d cores", most, len(calls), cores)
			}
			for i, call := range calls {
				expectEqual(t, got[i], call())
			}
		}
	})
}

// The callers share one large request. So what they take beyond one caller to a core is for waiting.
func TestAWaitingCallHoldsNoCopyOfItsRequest(t *testing.T) {
	for name, prepare := range ways {
		t.Run(name, func(t *testing.T) {
			inOwnProcess(t, func() {
				const callers, requestSize = 400, 1 << 20
				portfolio := ministry(2, 1)
				portfolio.Calendars = append(portfolio.Calendars, Calendar{ID: strings.Repeat("x", requestSize)})
				call := prepare(portfolio)
				for range 10 {
					atOnce(cores, func(int) { call() })
				}
				before := peakMemory(t)
				atOnce(callers, func(int) { expectEqual(t, call().err, nil) })
				each := (peakMemory(t) - before) / callers
				t.Logf("each caller added %d kB, with a request of %d kB", each>>10, requestSize>>10)
				if each > requestSize/4 {
					t.Error("it should add less than a quarter of its request")
				}
			})
		})
	}
}
