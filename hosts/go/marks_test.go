package stacktraces

// These tests crash real programs, so that the marks are the ones that the runtimes print.

import (
	"os/exec"
	"strings"
	"testing"
)

func TestRealCrashesStartWithTheirError(t *testing.T) {
	for _, c := range []struct {
		command  []string
		headline string
	}{
		{[]string{"java", "testdata/Uncaught.java"}, "Uncaught$Declined: card refused"},
		{[]string{"node", "testdata/uncaught.js"}, "Declined: card refused"},
		{[]string{"go", "run", "testdata/quit.go"}, "SIGQUIT: quit"},
	} {
		t.Run(c.command[0], func(t *testing.T) {
			needRuntime(t, c.command[0])
			output, err := exec.Command(c.command[0], c.command[1:]...).CombinedOutput()
			if err == nil {
				t.Fatalf("it didn't crash:\n%s", output)
			}
			summary, err := Summarize(output, 1<<20, Options{})
			if err != nil || !strings.HasPrefix(summary.Text, c.headline+"\n") ||
				strings.Contains(summary.Text, "cache miss") {
				t.Fatalf("%v\n%s\n\n%s", err, summary.Text, output)
			}
		})
	}
}

func TestNodeIsMarkedWhereverInALineItCrashes(t *testing.T) {
	needRuntime(t, "node")
	for _, column := range []int{0, 1019, 1020, 50_000} {
		for _, blank := range []string{" ", "\t"} {
			script := "console.error('Error: cache miss')\n" + strings.Repeat(blank, column) + "throw new TypeError('no')"
			output, _ := exec.Command("node", "-e", script).CombinedOutput()
			trace, err := Parse(output, Options{})
			if err != nil || trace.Chain[0].Headline != "TypeError: no" {
				t.Fatalf("column %d: %v\n%.200v", column, err, trace)
			}
		}
	}
}

func TestARealSegfaultThatPrintsEveryThreadIsOneCrash(t *testing.T) {
	command := exec.Command("go", "run", "testdata/segfault.go")
	command.Env = append(command.Environ(), "GOTRACEBACK=crash")
	output, _ := command.CombinedOutput()
	bare, _ := Summarize(output, 480, Options{})
	logged, err := Summarize(collected(Compose, string(output)), 480, Options{Log: Compose})
	if err != nil || logged.Starts != 1 || logged.Text != bare.Text || !strings.HasPrefix(bare.Text, "SIGSEGV: ") {
		t.Fatalf("%v\n%+v\n\n%s", err, logged, output)
	}
}
