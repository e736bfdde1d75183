package crewsim

import (
	"crypto/sha256"
	"encoding/json"
	"fmt"
	"os"
	"os/exec"
	"runtime/debug"
	"strings"
	"sync"
	"testing"
)

const cores = 4

// inOwnProcess runs a test in a new process that has four cores and may have 100 threads. Running
// out of threads can't be recovered from, and a peak of memory can't be put down to one test.
func inOwnProcess(t *testing.T, test func()) {
	if os.Getenv("CREWSIM_TEST") == t.Name() {
		debug.SetMaxThreads(100)
		test()
		return
	}
	t.Parallel()
	pattern := "^" + strings.ReplaceAll(t.Name(), "/", "$/^") + "$"
	child := exec.Command(os.Args[0], "-test.run", pattern, "-test.timeout", "5m", "-test.v")
	child.Env = append(os.Environ(), "CREWSIM_TEST="+t.Name(), fmt.Sprint("GOMAXPROCS=", cores))
	output, err := child.CombinedOutput()
	switch {
	case err != nil:
		t.Fatalf("%v\n%.1000s", err, output)
	case strings.Contains(string(output), "--- SKIP"):
		t.Skipf("%s", output)
	}
	t.Logf("%s", output)
}

// atOnce lets the callers go together, and returns when they all have.
func atOnce(callers int, call func(caller int)) {
	start := make(chan struct{})
	var group sync.WaitGroup
	for caller := range callers {
		group.Add(1)
		go func() {
			defer group.Done()
			<-start
			call(caller)
		}()
	}
	close(start)
	group.Wait()
}

// An answer is a digest of a report, since thousands are kept, or else an error.
type answer struct {
	digest [sha256.Size]byte
	err    error
}

// Each way makes a request of a portfolio, and returns the call that sends it.
var ways = map[string]func(Portfolio) func() answer{
	"typed": typedCall,
	"JSON":  func(portfolio Portfolio) func() answer { return jsonCall(toJSON(portfolio)) },
}

func typedCall(portfolio Portfolio) func() answer {
	return func() answer {
		report, err := Simulate(portfolio)
		return answer{sha256.Sum256(toJSON(report)), err}
	}
}

func jsonCall(request []byte) func() answer {
	return func() answer {
		reply, err := SimulateJSON(request)
		return answer{sha256.Sum256(reply), err}
	}
}

func toJSON(value any) []byte {
	text, err := json.Marshal(value)
	if err != nil {
		panic(err)
	}
	return text
}

// peakMemory returns the most bytes that this process has held, in Go's heap or the library's.
func peakMemory(t *testing.T) int {
	status, _ := os.ReadFile("/proc/self/status")
	_, peak, _ := strings.Cut(string(status), "VmHWM:")
	var kilobytes int
	if _, err := fmt.Sscan(peak, &kilobytes); err != nil {
		t.Skip("this system doesn't give a process's peak memory")
	}
	return kilobytes << 10
}

func TestTwoThousandCallersNeedFewThreads(t *testing.T) {
	for name, prepare := range ways {
		t.Run(name, func(t *testing.T) {
			inOwnProcess(t, func() {
				const callers = 2000
				var calls [callers]func() answer
				var got [callers]answer
				for seed := range calls {
					calls[seed] = prepare(ministry(1, uint64(seed)))
				}
				atOnce(callers, func(seed int) { got[seed] = calls[seed]() })
				var alone [callers]answer
				for seed, call := range calls {
					alone[seed] = call()
					expectEqual(t, alone[seed].err, nil)
					expectEqual(t, got[seed], alone[seed])
				}

				// Now every second caller is refused.
				for seed := 1; seed < callers; seed += 2 {
					portfolio := ministry(1, uint64(seed))
					portfolio.Tasks[99].Project = fmt.Sprint("mall ", seed)
					calls[seed] = prepare(portfolio)
				}
				atOnce(callers, func(seed int) { got[seed] = calls[seed]() })
				for seed := 1; seed < callers; seed += 2 {
					expectEqual(t, got[seed-1], alone[seed-1])
					expectRefusal(t, got[seed].err, fmt.Sprintf(`task "0/99" names project "mall %d", which doesn't exist`, seed))
				}
				expectEqual(t, calls[0](), alone[0])
			})
		})
	}
}

func TestTwoHundredCallersNeedLittleMemory(t *testing.T) {
	inOwnProcess(t, func() {
		atOnce(200, func(seed int) {
			_, err := Simulate(ministry(5, uint64(seed)))
			expectEqual(t, err, nil)
		})
		megabytes := peakMemory(t) / 1e6
		t.Logf("the process reached %d MB", megabytes)
		if megabytes >= 400 {
			t.Error("it should stay under 400 MB")
		}
	})
}
