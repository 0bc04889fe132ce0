// Package stacktraces rewrites a stack trace to fit in a short message.
// Any number of goroutines may call it at once.
package stacktraces

// #cgo LDFLAGS: ${SRCDIR}/lib/libstacktraces.a
// #include <stdlib.h>
// #include "lib/stacktraces.h"
import "C"

import (
	_ "embed"
	"errors"
	"fmt"
	"runtime"
	"slices"
	"unsafe"
)

// Go's cache doesn't look at an archive in LDFLAGS. This makes it notice each new build.
//
//go:embed lib/libstacktraces.a
var _ string

// DefaultMaxMemory is the memory that one call may use, unless Options says otherwise.
const DefaultMaxMemory = 1 << 30

// Options holds what stays the same from one crash to the next.
type Options struct {
	// CompanyPrefixes names the packages and folders of the company's own code, such as
	// "com.acme" or "/srv/shop".
	CompanyPrefixes []string

	// MaxMemory caps the bytes that the library allocates in one call, since restored
	// frames can take far more room than their input. Zero means DefaultMaxMemory.
	MaxMemory uint

	// Log says that the output is a collected log of this form, whose latest crash is wanted.
	// If it's empty, the output is one crash with no prefixes.
	Log LogForm

	// HiddenPrefixes names packages and folders, as CompanyPrefixes does, whose frames a summary
	// only counts. The deepest cause's first company frame is shown even so. Parse ignores these.
	HiddenPrefixes []string
}

// LogForm names how a collector writes each record of a log.
type LogForm string

const (
	CRI     LogForm = "cri"
	Docker  LogForm = "docker"
	Journal LogForm = "journal"
	Compose LogForm = "compose"
)

var forms = map[LogForm]C.stacktraces_FormOrNone{
	"":      {},
	CRI:     {is_some: true, value: C.stacktraces_Form_cri},
	Docker:  {is_some: true, value: C.stacktraces_Form_docker},
	Journal: {is_some: true, value: C.stacktraces_Form_journal},
	Compose: {is_some: true, value: C.stacktraces_Form_compose},
}

// Check returns ErrUnknownForm, unless the form is empty or one of the four.
func (form LogForm) Check() error {
	if _, known := forms[form]; !known {
		return ErrUnknownForm
	}
	return nil
}

var (
	// ErrEmptyPrefix means that one of the CompanyPrefixes is "", which would match every frame.
	ErrEmptyPrefix = errors.New("a company prefix is empty")
	// ErrEmptyHiddenPrefix means the same of one of the HiddenPrefixes.
	ErrEmptyHiddenPrefix = errors.New("a hidden prefix is empty")
	// ErrNoTrace means that the output has no stack trace in a known style.
	ErrNoTrace = errors.New("no stack trace was found")
	// ErrUnknownForm means that Options.Log isn't one of the forms.
	ErrUnknownForm = errors.New("the log form isn't cri, docker, journal or compose")
	// ErrNoRecord means that no line of the output is a record of the form that Options.Log names.
	ErrNoRecord = errors.New("the input has no record of that log form")
	// ErrOutOfMemory means that the call needed more than Options.MaxMemory.
	ErrOutOfMemory = errors.New("the trace needs more memory than MaxMemory allows")
)

// TooSmallError means that even the shortest summary is over the limit. Needed is enough.
type TooSmallError struct{ Needed int }

func (e *TooSmallError) Error() string {
	return fmt.Sprintf("the shortest summary needs %d bytes", e.Needed)
}

// Summary is a message for a page. Its two counts of frames add up to the full trace.
type Summary struct {
	Text          string
	ShownFrames   int64
	OmittedFrames int64
	Source        string // As in Trace. It isn't in Text.
	Starts        int64  // As in Trace. It isn't in Text.
}

// Summarize rewrites a crash's output in at most limit bytes of UTF-8.
func Summarize(output []byte, limit int, options Options) (Summary, error) {
	if err := options.Log.Check(); err != nil {
		return Summary{}, err
	}
	if slices.Contains(options.CompanyPrefixes, "") {
		return Summary{}, ErrEmptyPrefix
	}
	if slices.Contains(options.HiddenPrefixes, "") {
		return Summary{}, ErrEmptyHiddenPrefix
	}

	var pinner runtime.Pinner
	defer pinner.Unpin()
	company, hidden := cTexts(options.CompanyPrefixes, &pinner), cTexts(options.HiddenPrefixes, &pinner)

	var result C.stacktraces_SummaryOrParseErrorOrTooSmall
	var summary Summary
	err := options.call(func(heap *C.stacktraces_Heap) C.stacktraces_TryStatus {
		return C.stacktraces_try_summarize(heap, cBytes(output), company, C.int64_t(limit), forms[options.Log], hidden, &result)
	}, func() error {
		if result.kind != C.stacktraces_SummaryOrParseErrorOrTooSmall_ok {
			return summaryError(payload[C.stacktraces_ParseErrorOrTooSmall](&result.anon0))
		}
		made := payload[C.stacktraces_Summary](&result.anon0)
		summary = Summary{
			goString(made.text), int64(made.shown_frames), int64(made.omitted_frames),
			goString(made.source), int64(made.starts),
		}
		return nil
	})
	return summary, err
}

func summaryError(e *C.stacktraces_ParseErrorOrTooSmall) error {
	if e.kind == C.stacktraces_ParseErrorOrTooSmall_TooSmall {
		return &TooSmallError{Needed: int(payload[C.stacktraces_TooSmall](&e.anon0).needed)}
	}
	return parseError(payload[C.stacktraces_ParseError](&e.anon0))
}

// call runs one of the library's functions in a heap of its own. If that returns, read has to
// copy what it needs from the result, which is freed with the heap.
func (o Options) call(run func(*C.stacktraces_Heap) C.stacktraces_TryStatus, read func() error) error {
	// The reason that a call stopped belongs to the thread.
	runtime.LockOSThread()
	defer runtime.UnlockOSThread()

	// The library keeps pointers to its heap, so that has to be in C's memory.
	heap := (*C.stacktraces_Heap)(C.calloc(1, C.sizeof_stacktraces_Heap))
	if heap == nil {
		return ErrOutOfMemory
	}
	defer C.free(unsafe.Pointer(heap))
	defer C.stacktraces_free_heap(heap)
	heap.limit = DefaultMaxMemory
	if o.MaxMemory != 0 {
		heap.limit = C.size_t(o.MaxMemory)
	}

	switch run(heap) {
	case C.stacktraces_RETURNED:
		return read()
	case C.stacktraces_OUT_OF_MEMORY:
		return ErrOutOfMemory
	default:
		return fmt.Errorf("the stacktraces library stopped: %s", C.GoString(C.stacktraces_stopped()))
	}
}

// payload reads the union that holds a variant's data.
func payload[T, Union any](union *Union) *T { return (*T)(unsafe.Pointer(union)) }

func cBytes(data []byte) C.stacktraces_Bytes {
	return C.stacktraces_Bytes{data: (*C.uint8_t)(unsafe.SliceData(data)), size: C.size_t(len(data))}
}

// cTexts copies strings that aren't empty. C may read the copies for as long as they're pinned.
func cTexts(texts []string, pinner *runtime.Pinner) C.stacktraces_TextSlice {
	copies := make([]C.stacktraces_Text, len(texts))
	for i, text := range texts {
		data := unsafe.SliceData([]byte(text))
		pinner.Pin(data)
		copies[i] = C.stacktraces_Text{data: (*C.char)(unsafe.Pointer(data)), size: C.size_t(len(text))}
	}
	return C.stacktraces_TextSlice{data: unsafe.SliceData(copies), size: C.size_t(len(copies))}
}

func goString(text C.stacktraces_Text) string {
	return string(unsafe.Slice((*byte)(unsafe.Pointer(text.data)), text.size))
}

func parseError(e *C.stacktraces_ParseError) error {
	switch *e {
	case C.stacktraces_ParseError_no_trace:
		return ErrNoTrace
	case C.stacktraces_ParseError_no_record:
		return ErrNoRecord
	default:
		return fmt.Errorf("unknown parse error %d", *e)
	}
}

// Style names the runtime that printed a trace.
type Style string

const (
	Java   Style = "java"
	Python Style = "python"
	Node   Style = "node"
	Go     Style = "go"
)

var styles = map[C.stacktraces_Style]Style{
	C.stacktraces_Style_java:   Java,
	C.stacktraces_Style_python: Python,
	C.stacktraces_Style_node:   Node,
	C.stacktraces_Style_go:     Go,
}

// Frame is one call. Either part may be empty.
type Frame struct{ Function, Location string }

// Run is one frame, Times in a row. Frame is nil if the input counted these frames but doesn't
// say what they were. Restored runs share a Frame with the runs that they came from.
type Run struct {
	Frame *Frame
	Times int64
}

// Exception is one error with its whole stack.
type Exception struct {
	Headline string   // The type, and the first line of the message.
	Details  []string // The message's other lines.
	Runs     []Run    // The innermost call is first.
}

// Trace is a parsed crash.
type Trace struct {
	Style  Style
	Chain  []Exception // The deepest cause is first. It's never empty.
	Others []Exception // Suppressed exceptions, other goroutines and the like.
	Source string      // Who wrote the crash, if it's from a log.
	Starts int64       // How many starts of a crash counted in that whole log.
}

// Parse finds the stack trace in a crash's output, and restores the frames that it abbreviates.
func Parse(output []byte, options Options) (Trace, error) {
	if err := options.Log.Check(); err != nil {
		return Trace{}, err
	}

	var result C.stacktraces_TraceOrParseError
	var trace Trace
	err := options.call(func(heap *C.stacktraces_Heap) C.stacktraces_TryStatus {
		return C.stacktraces_try_parse(heap, cBytes(output), forms[options.Log], &result)
	}, func() error {
		if result.kind != C.stacktraces_TraceOrParseError_ok {
			return parseError(payload[C.stacktraces_ParseError](&result.anon0))
		}
		parsed := payload[C.stacktraces_Trace](&result.anon0)
		frames := frameCopies{}
		trace = Trace{
			styles[parsed.style], frames.exceptions(parsed.chain), frames.exceptions(parsed.others),
			goString(parsed.source), int64(parsed.starts),
		}
		return nil
	})
	return trace, err
}

// frameCopies lets frames that are shared in the library be shared in Go too.
type frameCopies map[C.stacktraces_FrameFrozen]*Frame

func (copies frameCopies) frame(frame C.stacktraces_FrameFrozenOrNone) *Frame {
	if !frame.is_some {
		return nil
	}
	if copies[frame.value] == nil {
		parts := frame.value.value
		copies[frame.value] = &Frame{goString(parts.function), goString(parts.location)}
	}
	return copies[frame.value]
}

func (copies frameCopies) exceptions(list C.stacktraces_ExceptionList) []Exception {
	var exceptions []Exception
	for _, each := range unsafe.Slice(list.data, list.size) {
		exception := Exception{Headline: goString(each.headline)}
		for _, detail := range unsafe.Slice(each.details.data, each.details.size) {
			exception.Details = append(exception.Details, goString(detail))
		}
		for _, run := range unsafe.Slice(each.runs.data, each.runs.size) {
			exception.Runs = append(exception.Runs, Run{copies.frame(run.frame), int64(run.times)})
		}
		exceptions = append(exceptions, exception)
	}
	return exceptions
}
