const java_sample: Str = embed "samples/java.txt"

expect parse(java_sample).chain.size == 3
expect parse(each("", "all is well\n", "meet me at noon (or so)")) fails :no_trace
