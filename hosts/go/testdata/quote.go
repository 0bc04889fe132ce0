// Panics with its standard input as the message. See quotes_test.go.
package main

import (
	"io"
	"os"
)

func main() {
	quote, _ := io.ReadAll(os.Stdin)
	panic("child failed: " + string(quote))
}
