package stacktraces

// These tests crash real programs, so that the marks are the ones that the runtimes print.

import (
	"os/exec"
	"strings"
	"testing"
)

func TestRealCrashesStartWithTheirError(t *testing.T) {
	for _, c := range []struct {
		command  []string
		headline string
	}{
		{[]string{"java", "testdata/Uncaught.java"}, "Uncaught$Declined: card refused"},
		{[]string{"node", "testdata/uncaught.js"}, "Declined: card refused"},
		{[]string{"go", "run", "testdata/quit.go"}, "SIGQUIT: quit"},
	} {
		t.Run(c.command[0], func(t *testing.T) {
			if _, err := exec.LookPath(c.command[0]); err != nil {
				t.Skip(err)
			}
			output, err := exec.Command(c.command[0], c.command[1:]...).CombinedOutput()
			if err == nil {
				t.Fatalf("it didn't crash:\n%s", output)
			}
			summary, err := Summarize(output, 1<<20, Options{})
			if err != nil || !strings.HasPrefix(summary.Text, c.headline+"\n") ||
				strings.Contains(summary.Text, "cache miss") {
				t.Fatalf("%v\n%s\n\n%s", err, summary.Text, output)
			}
		})
	}
}
