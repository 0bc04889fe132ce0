/srv/shop/shop.js:3
function pay() { try { cart() } catch (e) { throw new Error("checkout failed", { cause: e }) } }
                                            ^

Error: checkout failed
    at pay (/srv/shop/shop.js:3:51)
    at Object.<anonymous> (/srv/shop/shop.js:4:1)
    ... 6 lines matching cause stack trace ...
    at node:internal/main/run_main_module:36:49 {
  [cause]: Error: bad cart
  in row 7
      at cart (/srv/shop/shop.js:2:59)
      at pay (/srv/shop/shop.js:3:24)
      ... 5 lines matching cause stack trace ...
      at wrapModuleLoad (node:internal/modules/cjs/loader:254:19)
      at Function.executeUserEntryPoint [as runMain] (node:internal/modules/run_main:171:5)
      at node:internal/main/run_main_module:36:49 {
    [cause]: TypeError: Invalid URL
        at new URL (node:internal/url:818:25)
        at price (/srv/shop/shop.js:1:28)
        at cart (/srv/shop/shop.js:2:25)
        at pay (/srv/shop/shop.js:3:24)
        at Object.<anonymous> (/srv/shop/shop.js:4:1)
        at Module._compile (node:internal/modules/cjs/loader:1781:14)
        at Object..js (node:internal/modules/cjs/loader:1913:10)
        at Module.load (node:internal/modules/cjs/loader:1505:32)
        at Function._load (node:internal/modules/cjs/loader:1309:12)
        at wrapModuleLoad (node:internal/modules/cjs/loader:254:19) {
      code: 'ERR_INVALID_URL',
      input: 'nope'
    }
  }
}

Node.js v22.23.2
