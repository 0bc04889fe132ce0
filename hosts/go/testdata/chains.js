// Prints random chains of causes, each followed by its true line numbers. See runtimes_test.go.
const { inspect } = require("util");

let seed = 1;
const random = (below) => (seed = (seed * 48271) % 2147483647) % below;

function descend(depth) {
  if (depth === 0) throw new TypeError("root\nsecond line");
  const choice = random(8);
  if (choice < 4) descend(depth - 1);
  if (choice < 7) descend(depth - 1);
  try {
    descend(depth - 1);
  } catch (cause) {
    throw Object.assign(new Error("wrapper", { cause }), { code: 7, aside: new Error("aside") });
  }
}

function printTruth(error) {
  if (error.cause) printTruth(error.cause);
  console.log([...error.stack.matchAll(/:(\d+):\d+\)?$/gm)].map((match) => match[1]).join(" "));
}

for (let depth = 0; depth < 60; depth++) {
  Error.stackTraceLimit = depth % 2 ? 10 : Infinity;
  try {
    descend(depth);
  } catch (error) {
    console.log(inspect(error, { depth: null }));
    console.log("=truth=");
    printTruth(error);
    console.log("=end=");
  }
}
