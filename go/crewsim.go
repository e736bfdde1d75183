// Package crewsim plays a portfolio of construction projects forward day by day.
package crewsim

// #cgo LDFLAGS: ${SRCDIR}/lib/libcrewsim.a
// #include <stdlib.h>
// #include "lib/crewsim.h"
import "C"

import (
	"bytes"
	"embed"
	"encoding/json"
	"fmt"
	"runtime"
	"unsafe"
)

// Go doesn't know that cgo reads lib/. Embedding it makes the build cache notice a new build, and
// makes `go mod vendor` copy it. The linker leaves the unused copy out of the program.
//
//go:embed lib
var _ embed.FS

// An InputError says what is wrong with a portfolio, in words for whoever supplied it.
type InputError struct{ Message string }

func (e *InputError) Error() string { return "crewsim: " + e.Message }

// A call holds one of these turns from start to end, and there's one for each core. Go gives every
// call in C a thread of its own, and dies if it runs out, but a call that waits here needs none.
var turns = make(chan struct{}, runtime.GOMAXPROCS(0))

func takeTurn() { turns <- struct{}{} }
func endTurn()  { <-turns }

// Simulate plays the portfolio until all of it is accepted, or to the end of its LastDay.
// If the portfolio is at fault, the error is an *InputError.
// Any number of goroutines may call it at once. One call runs on each core, as GOMAXPROCS counted
// them when the program started, and the rest wait their turn.
func Simulate(portfolio Portfolio) (*Report, error) {
	// The turn covers the JSON too, so that a call which waits holds no copy of a request or a reply.
	takeTurn()
	defer endTurn()

	if err := checkNames(portfolio); err != nil {
		return nil, err
	}
	request, err := json.Marshal(portfolio)
	if err != nil {
		return nil, &InputError{err.Error()}
	}
	reply, err := callLibrary(request)
	if err != nil {
		return nil, err
	}
	// A field that only one side knows means that this package and the library are out of step.
	decoder := json.NewDecoder(bytes.NewReader(reply))
	decoder.DisallowUnknownFields()
	var report Report
	if err := decoder.Decode(&report); err != nil {
		return nil, fmt.Errorf("crewsim: reading the library's report: %w", err)
	}
	return &report, nil
}

// SimulateJSON is Simulate for a portfolio and a report in JSON.
func SimulateJSON(request []byte) ([]byte, error) {
	takeTurn()
	defer endTurn()
	return callLibrary(request)
}

// callLibrary is for a caller that holds a turn.
func callLibrary(request []byte) ([]byte, error) {
	// The reason for a stopped call belongs to the thread that made it.
	runtime.LockOSThread()
	defer runtime.UnlockOSThread()

	// The library keeps pointers to the heap, so it can't be in Go's memory.
	// Freeing it frees the result too.
	heap := (*C.crewsim_Heap)(C.calloc(1, C.sizeof_crewsim_Heap))
	if heap == nil {
		return nil, fmt.Errorf("crewsim: out of memory")
	}
	defer C.free(unsafe.Pointer(heap))
	defer C.crewsim_free_heap(heap)

	input := C.crewsim_Bytes{data: (*C.uint8_t)(unsafe.SliceData(request)), size: C.size_t(len(request))}
	var result C.crewsim_TextOrRefusal
	if C.crewsim_try_simulate_json(heap, input, &result) != C.crewsim_RETURNED {
		return nil, fmt.Errorf("crewsim: the library stopped: %s", C.GoString(C.crewsim_stopped()))
	}
	if result.kind != C.crewsim_TextOrRefusal_ok {
		refusal := (*C.crewsim_Refusal)(unsafe.Pointer(&result.anon0))
		return nil, &InputError{string(copyOf(&refusal.message))}
	}
	return copyOf((*C.crewsim_Text)(unsafe.Pointer(&result.anon0))), nil
}

func copyOf(text *C.crewsim_Text) []byte {
	return bytes.Clone(unsafe.Slice((*byte)(unsafe.Pointer(text.data)), text.size))
}
