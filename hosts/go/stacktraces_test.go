package stacktraces

import (
	"errors"
	"os"
	"reflect"
	"testing"
)

func sample(t *testing.T, name string) []byte {
	t.Helper()
	output, err := os.ReadFile("../../samples/" + name + ".txt")
	if err != nil {
		t.Fatal(err)
	}
	return output
}

func TestParseCopiesEveryPart(t *testing.T) {
	got, err := Parse([]byte("a.AError: \xff\nmore\n\tat a.A.f(A.java:1)\n"+
		"\tSuppressed: a.S\n\t\t... 7 more\nCaused by: a.B\n\t... 1 more\n"), Options{})
	runs := []Run{{&Frame{"a.A.f", "A.java:1"}, 1}}
	want := Trace{
		Style:  Java,
		Chain:  []Exception{{"a.B", nil, runs}, {"a.AError: \uFFFD", []string{"more"}, runs}},
		Others: []Exception{{"a.S", nil, []Run{{nil, 7}}}},
	}
	if err != nil || !reflect.DeepEqual(got, want) {
		t.Fatalf("got %+v, %v", got, err)
	}
}

func TestParseErrors(t *testing.T) {
	if _, err := Parse(nil, Options{}); err != ErrNoTrace {
		t.Errorf("no input: %v", err)
	}
	if _, err := Parse(sample(t, "java"), Options{MaxMemory: 100}); err != ErrOutOfMemory {
		t.Errorf("100 bytes of memory: %v", err)
	}

	var bad *BadCountError
	_, err := Parse([]byte("a.AError\n\tat a.A.f(A.java:1)\n\t... 4294967296 more"), Options{})
	if !errors.As(err, &bad) || bad.Line != 3 {
		t.Errorf("a huge count: %v", err)
	}
}
