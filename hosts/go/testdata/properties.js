// Prints random errors whose properties hold secrets. See properties_test.go.
const { inspect } = require("util");

let seed = 1;
const random = (below) => (seed = (seed * 48271) % 2147483647) % below;
const pick = (choices) => choices[random(choices.length)];
const some = (make) => Array.from({ length: random(4) }, make);

class Timeout extends Error {}
class Declined extends Error {}
Declined.prototype.name = "Declined";
class DatabaseError extends Error {}
DatabaseError.prototype.name = "error";
class Missing extends Error {}
Missing.prototype.name = "Not Found";
class Session { token = "SECRET"; }
class Socket {
  token = "SECRET";
  get [Symbol.toStringTag]() { return "Stream"; }
}

const messages = ["", "refused", "refused\nby the bank", "refused,\nand late", "[\n  {\n    a,\n    b\n  }\n]"];
if (process.argv.includes("quoting")) {
  const traceback = 'failed\nTraceback (most recent call last):\n  File "a.py", line 1, in f\n    f(a,\nValueError: bad row';
  messages.push(traceback, traceback + "\n");
}
const keys = ["token", "lastError", "isAxiosError", "ValidationErrors", "x-api-key", "Cookie", Symbol("key")];

// Values that aren't errors, though they print a little like them.
const lookalikes = [function late() {}, async function late() {}, class Late {}, new String("late"), new Date(0), Symbol("a: b"), /a: b/];

function object() {
  return pick([
    () => ({ token: "SECRET" }),
    () => new Session(),
    () => new Socket(),
    () => Object.assign(new Socket(), { more: "SECRET ".repeat(12) }),
    () => ["SECRET"],
    () => Object.assign(Object.create(null), { token: "SECRET" }),
  ])();
}

function value(depth) {
  return pick([
    () => "SECRET",
    () => "got TypeError: SECRET",
    () => "[cause]: Error: SECRET",
    () => `Error: SECRET\n${"    at SECRET (/srv/SECRET.js:1:1)\n".repeat(3)}`,
    () => true,
    () => object(),
    () => ({ cause: object(), more: pick(["SECRET", "SECRET ".repeat(12)]) }),
    () => depth && error(depth - 1),
    () => depth && some(() => value(depth - 1)),
    () => depth && new Map(some(() => ["SECRET", value(depth - 1)])),
    () => depth && Object.fromEntries(some(() => [pick(keys), value(depth - 1)])),
  ])();
}

function error(depth) {
  const options = pick([
    () => ({}),
    () => ({ cause: pick(["late", undefined, object(), ...lookalikes]) }),
    () => depth && { cause: error(depth - 1) },
    () => depth && { cause: error(depth - 1) },
  ])();
  const members = depth && random(5) === 0 && some(() => error(depth - 1));
  Error.stackTraceLimit = pick([0, 2, 2]);
  const made = members
    ? new AggregateError(members, pick(messages), options)
    : new (pick([Error, TypeError, Timeout, Declined, DatabaseError, Missing]))(pick(messages), options);
  if (process.argv.includes("wrapping") && random(2)) {
    Error.stackTraceLimit = pick([0, 0, 2]);
    made.stack += `\nCaused by: ${new (pick([Error, Declined, DatabaseError]))(pick(messages)).stack}`;
  }
  return Object.assign(made, Object.fromEntries(some(() => [pick(keys), value(depth)])));
}

// With no frames, message or properties, an error looks just like one that's too deep to print.
const isBare = (error) => /^\[[^:]*\]$/.test(inspect(error));

// The chain's first lines, from the outermost in.
function headlines(error) {
  const name = error instanceof Timeout ? "Timeout [Error]" : error.name;
  const next = [error.cause, error.errors?.[0]].find((each) => each instanceof Error && !isBare(each));
  return [error.message ? `${name}: ${error.message.split("\n")[0]}` : name, ...(next ? headlines(next) : [])];
}

const cases = Array.from({ length: 5000 }, (_, i) => {
  const made = error(i % 4);
  const [Output, Headlines] = [inspect(made, i % 3 ? { depth: null } : {}), headlines(made)];

  // The outermost error keeps its bracket, if that doesn't close on the same line.
  if (Output.startsWith("[") && made.message.includes("\n")) Headlines[0] = "[" + Headlines[0];
  return { Output, Headlines, IsWhole: i % 3 > 0 };
});
console.log(JSON.stringify(cases));
