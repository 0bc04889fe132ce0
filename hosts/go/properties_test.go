package stacktraces

// These tests have Node itself print errors, with a secret in every kind of property.

import (
	"encoding/json"
	"fmt"
	"os/exec"
	"regexp"
	"strings"
	"testing"
)

const nodeMark = "a.js:1\nthrow e\n^\n\n"

var indentation = regexp.MustCompile(`(?m)^ +`)

func flattened(output string) string { return indentation.ReplaceAllString(output, "") }

type printedError struct {
	Output    string
	Headlines []string
	IsWhole   bool // Otherwise Node left out what's nested deeply.
}

// printedErrors passes its arguments to properties.js, where each adds a kind of error.
func printedErrors(t *testing.T, kinds ...string) []printedError {
	needRuntime(t, "node")
	var cases []printedError
	printed, err := exec.Command("node", append([]string{"testdata/properties.js"}, kinds...)...).Output()
	if err != nil || json.Unmarshal(printed, &cases) != nil || len(cases) != 5000 {
		t.Fatalf("%d cases: %v", len(cases), err)
	}
	return cases
}

// checkNoSecret tries an output bare and in a log, with and without its indentation.
func checkNoSecret(t *testing.T, output string) {
	t.Helper()
	for _, text := range []string{output, flattened(output)} {
		for form, input := range map[LogForm][]byte{"": []byte(text), Compose: collected(Compose, text)} {
			summary, err := Summarize(input, 1<<20, Options{Log: form})
			if (err != nil && err != ErrNoTrace) || strings.Contains(summary.Text, "SECRET") {
				t.Fatalf("%q: %v\n%s\n\n%s", form, err, summary.Text, text)
			}
		}
	}
}

func TestRealNodePropertiesStayOffThePage(t *testing.T) {
	for _, c := range printedErrors(t) {
		marked := nodeMark + c.Output
		for _, output := range []string{marked, c.Output, flattened(marked), flattened(c.Output)} {
			summary, err := Summarize([]byte(output), 1<<20, Options{})

			// With no mark and no frames, something in brackets could be only a log's label.
			mayRefuse := strings.HasPrefix(output, "[") && !strings.Contains(output, "properties.js")
			if (err != nil && !(err == ErrNoTrace && mayRefuse)) || strings.Contains(summary.Text, "SECRET") {
				t.Fatalf("%v\n%s\n\n%s", err, summary.Text, output)
			}
		}
	}
}

// Dropping too much would hide the secrets too.
func TestARealMarkedNodeErrorKeepsItsChain(t *testing.T) {
	for _, c := range printedErrors(t) {
		marked := nodeMark + c.Output
		for _, output := range []string{marked, flattened(marked)} {
			trace, err := Parse([]byte(output), Options{})
			var got []string
			for i := len(trace.Chain) - 1; i >= 0; i-- {
				got = append(got, trace.Chain[i].Headline)
			}
			if err == nil && !c.IsWhole {
				got, c.Headlines = got[:1], c.Headlines[:1]
			}
			if err != nil || fmt.Sprintf("%q", got) != fmt.Sprintf("%q", c.Headlines) {
				t.Fatalf("%v\n got %q\nwant %q\n%s", err, got, c.Headlines, output)
			}
		}
	}
}

// The log has the crash twice. With no frames, the first would keep the second from counting.
func TestRealNodePropertiesDoNotHideALogsNextCrash(t *testing.T) {
	for _, c := range printedErrors(t) {
		marked := nodeMark + c.Output
		bare, _ := Summarize([]byte(marked), 1<<20, Options{})
		logged, err := Summarize(collected(Compose, marked+"\n"+marked), 1<<20, Options{Log: Compose})
		if strings.Contains(marked, "properties.js") && (err != nil || logged.Text != bare.Text || logged.Starts != 2) {
			t.Fatalf("%v\n%+v\n\n%s", err, logged, marked)
		}
	}
}

func TestAPanicThatQuotesARealNodeErrorLosesOnlyItsProperties(t *testing.T) {
	for _, c := range printedErrors(t) {
		marked := nodeMark + c.Output
		for _, quote := range []string{"\n" + marked, "\n" + c.Output, "\n" + flattened(marked)} {
			output := "panic: child failed: " + strings.ReplaceAll(quote+"\nthe end", "\n", "\n\t") +
				"\n\ngoroutine 1 [running]:\nmain.f()\n\ta.go:1"
			summary, err := Summarize([]byte(output), 1<<20, Options{})
			if err != nil || strings.Contains(summary.Text, "SECRET") ||
				strings.Count(summary.Text, "properties.js") != strings.Count(quote, "properties.js") ||
				!strings.HasSuffix(summary.Text, "\n | the end\n at main.f (a.go:1)") {
				t.Fatalf("%v\n%s\n\n%s", err, summary.Text, output)
			}
		}
	}
}

func TestRealNodeErrorsThatQuoteOrWrapKeepTheirPropertiesOff(t *testing.T) {
	for _, kinds := range [][]string{{"quoting"}, {"wrapping"}, {"quoting", "wrapping"}} {
		for _, c := range printedErrors(t, kinds...) {
			checkNoSecret(t, c.Output)
			checkNoSecret(t, nodeMark+c.Output)
		}
	}
}

func TestNoLabelPagesARealNodeErrorsProperties(t *testing.T) {
	labels := []string{"Error: ", "load failed: ", "[main: 1] ", "err=", "panic: ", "a.AError: ", "Caused by: "}
	for i, c := range printedErrors(t) {
		for _, later := range []string{"", "\nDeclined\n    at f (a.js:1:1)", "\na.No\n\tat a.A.f(A.java:1)"} {
			checkNoSecret(t, labels[i%len(labels)]+c.Output+later)
		}
	}
}

func TestNoTailOfARealNodeErrorPagesItsProperties(t *testing.T) {
	for _, c := range printedErrors(t)[:1000] {
		for _, tail, found := strings.Cut(c.Output, "\n"); found; _, tail, found = strings.Cut(tail, "\n") {
			checkNoSecret(t, tail)
		}
	}
}

func TestAStartThatARealNodeErrorQuotesDoesNotPageItsProperties(t *testing.T) {
	needRuntime(t, "node")
	for _, place := range []string{"message", "cause", "property"} {
		for _, name := range []string{"go", "java", "node", "python", "python_group"} {
			command := exec.Command("node", "testdata/quoting.js", place)
			command.Stdin = strings.NewReader(strings.Repeat(string(sample(t, name)), 2))
			output, _ := command.CombinedOutput()
			trace, err := Parse(collected(Compose, string(output)), Options{Log: Compose})
			summary, _ := Summarize(collected(Compose, string(output)), 1<<20, Options{Log: Compose})
			if err != nil || trace.Style != Node || strings.Contains(summary.Text, "'SECRET'") {
				t.Errorf("%s in a %s: %v\n%s", name, place, err, summary.Text)
			}
		}
	}
}
