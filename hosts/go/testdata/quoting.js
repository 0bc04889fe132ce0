// Crashes with an error that has properties, and that quotes standard input at the place named by
// the argument. See properties_test.go.
const quote = require("fs").readFileSync(0, "utf8");
const child = Object.assign(new Error(`child failed\n${quote}`), { token: "SECRET" });

throw {
  message: child,
  cause: new Error("child failed", { cause: child }),
  property: Object.assign(new Error("child failed"), { old: new Error(child.message), token: "SECRET" }),
}[process.argv[2]];
