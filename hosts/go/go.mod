module stacktraces

go 1.21
