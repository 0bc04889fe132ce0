package stacktraces

import (
	"fmt"
	"math/rand"
	"strings"
	"testing"
	"time"
)

func repeated(count int, line func(i int) string) string {
	var out strings.Builder
	for i := 0; i < count; i++ {
		out.WriteString(line(i))
	}
	return out.String()
}

func javaStack(frames int, method func(i int) int) string {
	return "a.AError: deep\n" + repeated(frames, func(i int) string {
		return fmt.Sprintf("\tat com.acme.Tree.walk%d(Tree.java:1)\n", method(i))
	})
}

func wrappers(count, shared int) string {
	return strings.Repeat(fmt.Sprintf("Caused by: a.B\n\tat a.B.f(B.java:1)\n\t... %d more\n", shared), count)
}

func TestLargeTraces(t *testing.T) {
	const n = 500_000
	random := rand.New(rand.NewSource(1))
	distinct := func(i int) int { return i }
	for _, c := range []struct {
		name, output string
		frames       int64
	}{
		{"no cycle", javaStack(n, distinct), n},
		{"one cycle", javaStack(n, func(i int) int { return i % 7 }), n},
		{"almost two turns", javaStack(n, func(i int) int { return i % (n/2 + 1) }), n},
		{"three methods at random", javaStack(n, func(int) int { return random.Intn(3) }), n},
		{"a long chain", javaStack(1024, distinct) + wrappers(2000, 1023), 2001 * 1024},
		{"a long message", "a.AError: x\n" + strings.Repeat("more\n", n) + "\tat a.A.f(A.java:1)\n", 1},
		{"a long log", strings.Repeat("Error: logged\n", n) + "a.js:1\nf()\n^\n\nNo\n    at f (a.js:1:1)\n", 1},
		{"many marks", strings.Repeat("Exception in thread \"t\" a.No\na.js:1\nf()\n^\nSIGQUIT: quit\nPC=0x1\n", n/6) + "goroutine 1 [select]:\nmain.f()\n\ta.go:1\n", 1},
		{"many labels", strings.Repeat(`Exception in thread "t" `, n) + strings.Repeat("\nException in thread \"t\"", n) + "\na.No\n\tat a.A.f(A.java:1)\n", 1},
		{"a long quote", "panic: x\n" + strings.Repeat("\t\tat a.A.f(A.java:1)\n", n) + "goroutine 1 [select]:\nmain.f()\n\ta.go:1\n", 1},
		{"many quotes and marks", strings.Repeat("Exception in thread \"t\" a.No\npanic: x\n\t    at f (a.js:1:1)\n", n/4) + "goroutine 1 [select]:\nmain.f()\n\ta.go:1\n", n / 4},
		{"many quoted properties", "panic: x\n" + strings.Repeat("\t    at f (a.js:1:1) {\n\t  id: 7,\n\t  old: Error\n", n/3) + "goroutine 1 [select]:\nmain.f()\n\ta.go:1\n", 1},
		{"a huge count", "  File \"a.py\", line 1, in f\n  [Previous line repeated 4000000000 more times]\nE", 4000000001},
		{"many goroutines", "panic: x\n" + strings.Repeat("goroutine 1 [select]:\nmain.f()\n\ta.go:1\n\n", n/2), n / 2},
		{"many Node causes", strings.Repeat("Caused by: Error: x\n    at f (a.js:1:1)\n", n/2), n / 2},
		{"many closing lines", "a.js:1\nf()\n^\n\nError: x\n" + strings.Repeat("^\nNode.js v22.1.0\n", n/4) + strings.Repeat("no\n    at f (a.js:1:1)\nNode.js v22.1.0\n", n/4), n / 4},
		{"many closing lines with no crash", strings.Repeat("Node.js v22.1.0\nup\n", n/2) + "Error\n    at f (a.js:1:1)\n", 1},
		{"many Node properties", "Error: x\n    at f (a.js:1:1) {\n" + strings.Repeat("  lastError: 'a',\n", n) + "  old: Error\n      at g (a.js:1:1)\n}", 2},
		{"a long label", strings.Repeat("[a: b] { 7 [[ ", n) + "[Error: x] {\n  id: 7,\n  [cause]: Error\n      at f (a.js:1:1)\n}", 1},
		{"a long tail", strings.Repeat("  lastError: 'a',\n", n) + "  old: Error\n      at g (a.js:1:1)\n}", 1},
		{"many added causes", "Error: x\n    at f (a.js:1:1)\n" + strings.Repeat("Caused by: Error: x {\n  id: 7,\n", n/2), 1},
		{"many properties in a message", "  File \"a.py\", line 1, in f\nE\n" + strings.Repeat("    at f (a.js:1:1) {\n  id: 7\n}\n", n/3), 1},
		{"many Node causes on one line", "Error: x\n    at f (a.js:1:1) {\n  " + strings.Repeat("[cause]: [Error: x] { ", n/2), 1},
	} {
		for _, limit := range []int{480, 1 << 20} {
			start := time.Now()
			summary, err := Summarize([]byte(c.output), limit, acme)
			t.Logf("%s: %d bytes to %d in %v", c.name, len(c.output), len(summary.Text), time.Since(start))
			if err != nil || len(summary.Text) > limit || framesStated(summary.Text) != c.frames {
				t.Errorf("%s: %v\n%.480s", c.name, err, summary.Text)
			}
		}
	}
}

// Only the first frame is shown, which is the company's, and the recursions keep their own lines.
func TestLargeTracesWithEveryFrameHidden(t *testing.T) {
	const n = 500_000
	options := Options{CompanyPrefixes: []string{"com.acme"}, HiddenPrefixes: []string{"com.acme.Tree"}}
	for name, output := range map[string]string{
		"no cycle":        javaStack(n, func(i int) int { return i }),
		"many recursions": javaStack(n, func(i int) int { return i / 2 }),
	} {
		for _, limit := range []int{480, 1 << 20, 1 << 30} {
			summary, err := Summarize([]byte(output), limit, options)
			if err != nil || len(summary.Text) > limit || summary.ShownFrames != 1 || framesStated(summary.Text) != n {
				t.Errorf("%s: %v\n%.480s", name, err, summary.Text)
			}
		}
	}
}

// Restoring these frames would make 400 million of them, from an input of under 2 MB.
func TestMaxMemoryStopsARunawayRestoration(t *testing.T) {
	output := javaStack(20_000, func(i int) int { return i }) + wrappers(20_000, 20_000)
	if _, err := Summarize([]byte(output), 480, Options{MaxMemory: 64 << 20}); err != ErrOutOfMemory {
		t.Fatal(err)
	}
}

func TestAHugeCollapsedCountStillGivesAPage(t *testing.T) {
	output := "Error: x\n    at f (a.js:1:1)\n    ... collapsed 4000000000 duplicate lines matching above 1 lines"
	summary, err := Summarize([]byte(output), 480, acme)
	if err != nil || framesStated(summary.Text) != 4000000001 {
		t.Fatalf("%v\n%s", err, summary.Text)
	}
}

// Each cause has twice the frames of the one before, so 1,400 bytes count two billion.
func TestCountsThatDoubleStillGiveAPage(t *testing.T) {
	output := "a.AError\n\tat a.A.f(A.java:1)\n" + repeated(30, func(i int) string {
		return fmt.Sprintf("Caused by: a.B\n... %d more\n... %d more\n", 1<<i, 1<<i)
	})
	summary, err := Summarize([]byte(output), 480, acme)
	if err != nil || framesStated(summary.Text) != 1<<31-1 {
		t.Fatalf("%v\n%s", err, summary.Text)
	}
}

// These counts could all be restored, to far more frames than the default memory holds.
func TestNoCountsUseUpTheMemory(t *testing.T) {
	const n = 20_000
	java := javaStack(1000, func(i int) int { return i })
	frame := func(i int) string { return fmt.Sprintf("    at f%d (a.js:1:1)\n", i) }
	matching := func(count, last int) string {
		return fmt.Sprintf("Caused by: Error: x\n%s    ... %d lines matching cause stack trace ...\n%s", frame(0), count, frame(last))
	}
	for _, c := range []struct {
		name, output string
		frames       int64
	}{
		{"many asides", java + strings.Repeat("\tSuppressed: a.B\n\t\t... 1000 more\n", n), 1000 * (n + 1)},
		{"many causes", javaStack(n, func(i int) int { return i }) + wrappers(n, n), n + n*(n+1)},
		{"many in one cause", java + "Caused by: a.B\n" + repeated(n, func(i int) string {
			return fmt.Sprintf("\t... 1000 more\n\tat a.B.f%d(B.java:1)\n", i)
		}), 1000 + 1001*n},
		{"many Node causes", repeated(n, func(i int) string { return matching(n/2+i, n/2+i+1) }) +
			"Caused by: Error: x\n" + repeated(2*n, frame), n*(n/2+2) + n*(n-1)/2 + 2*n},
		{"collapsed and then matched", strings.Repeat(matching(999_998, 0), 100) + "Caused by: Error: x\n" + frame(0) +
			"    ... collapsed 999999 duplicate lines matching above 1 lines", 101_000_000},
	} {
		summary, err := Summarize([]byte(c.output), 480, acme)
		if err != nil || framesStated(summary.Text) != c.frames {
			t.Errorf("%s: %v\n%s", c.name, err, summary.Text)
		}
	}
}

// Anyone whose text gets into a message can forge these lines. None has frames to restore, or else
// they only repeat, so each input has to take about as long as any other of its size.
func TestForgedAbbreviationsAreCheap(t *testing.T) {
	const n = 200_000
	java := javaStack(n, func(i int) int { return i })
	node := func(frames int) string { return strings.Repeat("    at f (a.js:1:1)\n", frames) }
	collapsed := func(count, period int) string {
		return fmt.Sprintf("    ... collapsed %d duplicate lines matching above %d lines\n", count, period)
	}
	for name, output := range map[string]string{
		"more in one cause":  java + "Caused by: a.B\n" + strings.Repeat("\t... 999999 more\n", n),
		"more in each aside": java + strings.Repeat("\tSuppressed: a.B\n\t\t... 999999 more\n", n),
		"matching":           "Error: x\n" + strings.Repeat("    at g (b.js:1:1)\n    ... 2 lines matching cause stack trace ...\n", n) + "  [cause]: Error: y\n" + node(n),
		"many collapses":     strings.Repeat("Error: x\n"+node(1)+collapsed(1_000_000, 1), 1000),
		"a long frame":       "Error: x\n    at " + strings.Repeat("f", 1<<20) + " (a.js:1:1)\n" + collapsed(1_000_000, 1),
		"a long period":      "Error: x\n" + node(n) + strings.Repeat(collapsed(1, n+1)+node(1)+collapsed(1, n), n/2),
		"repeated":           "  File \"a.py\", line 1, in f\n" + strings.Repeat("  [Previous line repeated 9999 more times]\n", n),
		"repeated too often": strings.Repeat("  File \"a.py\", line 1, in f\n", n) + strings.Repeat("  [Previous line repeated 4294767296 more times]\n", n),
		"elided":             "panic: x\ngoroutine 1 [running]:\n" + strings.Repeat("...999999 frames elided...\n", n),
	} {
		done := make(chan error, 1)
		go func(output string) {
			_, err := Summarize([]byte(output), 2<<20, acme)
			done <- err
		}(output)
		select {
		case err := <-done:
			if err != nil {
				t.Errorf("%s: %v", name, err)
			}
		case <-time.After(20 * time.Second):
			t.Errorf("%s: still running", name)
		}
	}
}
