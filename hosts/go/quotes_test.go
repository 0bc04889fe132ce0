//go:build go1.23

package stacktraces

// Go has indented a panic's message since 1.23.

import (
	"bytes"
	"os/exec"
	"reflect"
	"strings"
	"testing"
)

func TestARealPanicThatQuotesEachRuntime(t *testing.T) {
	for _, name := range []string{"go", "java", "node", "node_nested", "python", "python_group"} {
		command := exec.Command("go", "run", "testdata/quote.go")
		command.Stdin = bytes.NewReader(sample(t, name))
		output, _ := command.CombinedOutput()
		trace, err := Parse(output, Options{})
		if err != nil || trace.Style != Go || len(trace.Others) != 0 ||
			!strings.HasPrefix(trace.Chain[0].Headline, "panic: child failed:") {
			t.Errorf("%s: %v\n%.200v", name, err, trace)
			continue
		}
		for _, each := range trace.Chain {
			if got := lineNumbers(each); !reflect.DeepEqual(got, []string{"11"}) {
				t.Errorf("%s: frames at lines %v", name, got)
			}
		}
		checkSummaries(t, string(output), trace)
	}
}
