package stacktraces

import (
	"errors"
	"os"
	"reflect"
	"sync"
	"testing"
)

func sample(t *testing.T, name string) []byte {
	t.Helper()
	output, err := os.ReadFile("../../samples/" + name + ".txt")
	if err != nil {
		t.Fatal(err)
	}
	return output
}

func TestParseCopiesEveryPart(t *testing.T) {
	got, err := Parse([]byte("a.AError: \xff\nmore\n\tat a.A.f(A.java:1)\n"+
		"\tSuppressed: a.S\n\t\t... 7 more\nCaused by: a.B\n\t... 1 more\n"), Options{})
	runs := []Run{{&Frame{"a.A.f", "A.java:1"}, 1}}
	want := Trace{
		Style:  Java,
		Chain:  []Exception{{"a.B", nil, runs}, {"a.AError: \uFFFD", []string{"more"}, runs}},
		Others: []Exception{{"a.S", nil, []Run{{nil, 7}}}},
	}
	if err != nil || !reflect.DeepEqual(got, want) {
		t.Fatalf("got %+v, %v", got, err)
	}
}

func TestParseErrors(t *testing.T) {
	if _, err := Parse(nil, Options{}); err != ErrNoTrace {
		t.Errorf("no input: %v", err)
	}
	if _, err := Parse(sample(t, "java"), Options{MaxMemory: 100}); err != ErrOutOfMemory {
		t.Errorf("100 bytes of memory: %v", err)
	}

	trace, err := Parse([]byte("a.AError\n\tat a.A.f(A.java:1)\n\t... 4294967296 more"), Options{})
	if err != nil || len(trace.Chain[0].Runs) != 1 {
		t.Errorf("a huge count: %v", err)
	}
}

var acme = Options{CompanyPrefixes: []string{"/srv/shop", "com.acme", "main"}}

func TestTheNeededSizeIsEnough(t *testing.T) {
	var small *TooSmallError
	if _, err := Summarize(sample(t, "java"), 160, acme); !errors.As(err, &small) || small.Needed != 180 {
		t.Fatalf("160 bytes: %v", err)
	}

	got, err := Summarize(sample(t, "java"), small.Needed, acme)
	want := Summary{`java.lang.NumberFormatException: For input string: "12.50"
 ... 3 frames
 at com.acme.shop.Checkout.price (Checkout.java:8)
 ... 14 frames, 1 message line, 2 causes, 2 other stacks`, 1, 17, "", 0}
	if err != nil || got != want || len(got.Text) != small.Needed {
		t.Fatalf("got %+v, %v", got, err)
	}
}

func TestSummarizeErrors(t *testing.T) {
	if _, err := Summarize([]byte("all is well"), 500, acme); err != ErrNoTrace {
		t.Errorf("no trace: %v", err)
	}
	if _, err := Summarize(sample(t, "java"), 500, Options{CompanyPrefixes: []string{""}}); err != ErrEmptyPrefix {
		t.Errorf("an empty prefix: %v", err)
	}
	if _, err := Summarize(sample(t, "java"), 500, Options{CompanyPrefixes: []string{"\xff"}}); err == nil {
		t.Error("a prefix that isn't UTF-8 was accepted")
	}
	if _, err := Summarize(sample(t, "java"), 500, Options{HiddenPrefixes: []string{"java", ""}}); err != ErrEmptyHiddenPrefix {
		t.Errorf("an empty hidden prefix: %v", err)
	}
	if _, err := Summarize(sample(t, "java"), 500, Options{}); err != nil {
		t.Errorf("no prefixes: %v", err)
	}
}

func TestCallsAtOnceDoNotDisturbEachOther(t *testing.T) {
	output := sample(t, "java")
	var group sync.WaitGroup
	for limit := 200; limit < 1000; limit += 50 {
		want, err := Summarize(output, limit, acme)
		if err != nil {
			t.Fatal(err)
		}
		group.Add(1)
		go func(limit int) {
			defer group.Done()
			for i := 0; i < 200; i++ {
				if _, err := Summarize(output, limit, Options{MaxMemory: 500}); err != ErrOutOfMemory {
					t.Errorf("with little memory: %v", err)
				}
				if got, err := Summarize(output, limit, acme); err != nil || got != want {
					t.Errorf("limit %d: got %+v, %v", limit, got, err)
				}
			}
		}(limit)
	}
	group.Wait()
}
