package stacktraces

// These tests compare what's parsed with what the runtimes themselves know about their stacks.

import (
	"fmt"
	"os/exec"
	"reflect"
	"regexp"
	"runtime"
	"runtime/debug"
	"strconv"
	"strings"
	"testing"
)

var (
	lineNumber  = regexp.MustCompile(`:(\d+)(:\d+)?$`)
	statedCount = regexp.MustCompile(`(?m)^ \.\.\. (\d+) frame`)
)

// needRuntime skips the test if this program isn't installed.
func needRuntime(t *testing.T, name string) {
	t.Helper()
	if _, err := exec.LookPath(name); err != nil {
		t.Skip(err)
	}
}

func lineNumbers(exception Exception) []string {
	numbers := []string{}
	for _, run := range exception.Runs {
		number := "missing"
		if run.Frame != nil {
			number = lineNumber.FindStringSubmatch(run.Frame.Location)[1]
		}
		for i := int64(0); i < run.Times; i++ {
			numbers = append(numbers, number)
		}
	}
	return numbers
}

// framesStated adds up what a person would read in a summary.
func framesStated(text string) int64 {
	total := int64(strings.Count(text, "\n at "))
	for _, match := range statedCount.FindAllStringSubmatch(text, -1) {
		count, _ := strconv.ParseInt(match[1], 10, 64)
		total += count
	}
	return total
}

func checkSummaries(t *testing.T, output string, trace Trace) {
	t.Helper()
	var total int64
	for _, exception := range append(trace.Chain, trace.Others...) {
		total += int64(len(lineNumbers(exception)))
	}
	for _, limit := range []int{200, 480, 2000, 1 << 20} {
		summary, err := Summarize([]byte(output), limit, Options{CompanyPrefixes: []string{"Chains.wrap"}})
		if err != nil || len(summary.Text) > limit || framesStated(summary.Text) != total {
			t.Fatalf("%d frames in %d bytes: %v\n%s\n\n%s", total, limit, err, summary.Text, output)
		}
	}
}

// Each program prints cases of: a trace, "=truth=", a row of line numbers per cause, and "=end=".
func TestRealRuntimes(t *testing.T) {
	for _, c := range []struct {
		style            Style
		runtime, program string
	}{
		{Java, "java", "Chains.java"},
		{Python, "python3", "chains.py"},
		{Python, "python3", "groups.py"},
		{Node, "node", "chains.js"},
	} {
		t.Run(c.program, func(t *testing.T) {
			needRuntime(t, c.runtime)
			printed, err := exec.Command(c.runtime, "testdata/"+c.program).Output()
			cases := strings.Split(strings.TrimSuffix(string(printed), "=end=\n"), "=end=\n")
			if err != nil || len(cases) != 60 {
				t.Fatalf("%d cases: %v", len(cases), err)
			}

			for _, each := range cases {
				output, truth, _ := strings.Cut(each, "=truth=\n")
				var got, want [][]string
				for _, row := range strings.Split(strings.TrimSuffix(truth, "\n"), "\n") {
					want = append(want, strings.Fields(row))
				}
				trace, err := Parse([]byte(output), Options{})
				for _, cause := range trace.Chain {
					got = append(got, lineNumbers(cause))
				}
				if err != nil || trace.Style != c.style || !reflect.DeepEqual(got, want) {
					t.Fatalf("%v\n got %v\nwant %v\n%s", err, got, want, output)
				}
				checkSummaries(t, output, trace)
			}
		})
	}
}

func recurseAndPanic(depth int, truth *[]string) {
	if depth > 0 {
		recurseAndPanic(depth-1, truth)
		return
	}
	for skip := 1; ; skip++ {
		_, file, line, ok := runtime.Caller(skip)
		if !ok || !strings.HasSuffix(file, ".go") {
			panic("boom")
		}
		*truth = append(*truth, strconv.Itoa(line))
	}
}

func TestARealGoPanic(t *testing.T) {
	var callers []string
	defer func() {
		output := fmt.Sprintf("panic: %v\n\n%s", recover(), debug.Stack())
		trace, err := Parse([]byte(output), Options{})
		if err != nil || trace.Style != Go || len(trace.Chain) != 2 {
			t.Fatalf("%v\n%+v", err, trace)
		}

		// The line that panicked is above the callers, and the one that made the goroutine is below.
		got := lineNumbers(trace.Chain[0])
		if !reflect.DeepEqual(got[1:len(got)-1], callers) {
			t.Errorf(" got %v\nwant %v\n%s", got, callers, output)
		}
		checkSummaries(t, output, trace)
	}()
	recurseAndPanic(20, &callers)
}
