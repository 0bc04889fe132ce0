panic: runtime error: index out of range [3] with length 0 [recovered]
	panic: checkout failed
	in row 7

goroutine 19 [running]:
main.pay.func1()
	./m.go:8 +0x55
panic({0x4a2a60?, 0x114448d54000?})
	runtime/panic.go:860 +0x13a
main.(*Cart).price(...)
	./m.go:4
main.pay()
	./m.go:9 +0x31
created by main.main in goroutine 1
	./m.go:11 +0x45
