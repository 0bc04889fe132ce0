/srv/shop/agg.js:5
throw e
^

Error: fetch failed
    at Object.<anonymous> (/srv/shop/agg.js:3:11)
    at Module._compile (node:internal/modules/cjs/loader:1781:14) {
  config: {
    old: Error: stale
        at Object.<anonymous> (/srv/shop/agg.js:4:19)
        at Module._compile (node:internal/modules/cjs/loader:1781:14) {
      [cause]: Error: staler
          at Object.<anonymous> (/srv/shop/agg.js:4:46)
          at Module._compile (node:internal/modules/cjs/loader:1781:14)
    },
    n: 1
  },
  [cause]: AggregateError
      at Object.<anonymous> (/srv/shop/agg.js:3:45)
      at Module._compile (node:internal/modules/cjs/loader:1781:14) {
    [errors]: [
      Timeout [Error]: first
          at Object.<anonymous> (/srv/shop/agg.js:3:65)
          at Module._compile (node:internal/modules/cjs/loader:1781:14) {
        [cause]: 'str'
      },
      RangeError: second
          at Object.<anonymous> (/srv/shop/agg.js:3:103)
          at Module._compile (node:internal/modules/cjs/loader:1781:14)
    ]
  }
}

Node.js v22.23.2
