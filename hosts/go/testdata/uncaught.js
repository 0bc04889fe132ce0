// Logs an error, and then dies of another. See marks_test.go.
class Declined extends Error {}
Declined.prototype.name = "Declined";

console.error("Error: cache miss");
throw new Declined("card refused\nby the bank");
