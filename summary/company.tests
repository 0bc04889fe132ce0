// Each case also checks that the prefix would hide the frame exactly if it would own it.
fn owns(style: Style, prefix: Prefix, function: Str, location: Str) -> Bool {
  frame = Frame { function, location }
  is_owned = Company { prefixes: ["other.corp", prefix], style }.owns(frame)
  expect Company { prefixes: [], style, hidden_prefixes: ["other.corp", prefix] }.hides(frame)
    == is_owned
  is_owned
}

test "a Java frame goes by its package" {
  expect owns(
    :java,
    each("com.acme", "com.acme.", "com.acme.Cart"),
    "com.acme.Cart.pay",
    "Cart.java:1",
  )
  expect not owns(
    :java,
    "com.acme",
    each("com.acmeish.Cart.pay", "org.com.acme.X.f", ""),
    "X.java:1",
  )
  expect not owns(:java, "Cart", "org.shop.Cart.pay", "Cart.java:1")
}

test "a Python or Node frame goes by its file" {
  style = each(Style.python, Style.node)
  expect owns(
    style,
    each("/srv/shop", "/srv/shop/"),
    "f",
    each("/srv/shop/a:1", "file:///srv/shop/a:1"),
  )
  expect owns(style, `C:\shop`, "f", `C:\shop\a:1`)
  expect not owns(style, "/srv/shop", "f", "/srv/shop-old/a:1")
  expect not owns(style, "app", "app.handle", "/lib/express.js:1:1")
}

test "an ES module's URL is in the folder that it spells, and a plain path has no escapes" {
  expect owns(:node, "/srv/my café", "f", "file:///srv/my%20caf%C3%A9/a.mjs:1:1")
  expect owns(:node, "/srv/shop", "f", "file:///srv/shop/a.mjs?off=10%:1:1")
  expect not owns(:node, "/srv/my shop", "f", "/srv/my%20shop/a.js:1:1")
}

test "dependencies inside the company's folder aren't its own, unless a prefix names them" {
  expect not owns(:node, "/srv/shop", "f", "/srv/shop/node_modules/express/a.js:1:1")
  expect not owns(:python, "/srv/shop", "f", "/srv/shop/.venv/lib/site-packages/flask/a.py:1")
  expect not owns(:go, "/srv/shop", "x.io/y.F", "/srv/shop/vendor/x.io/y/a.go:1")
  expect owns(
    :node,
    "/srv/shop/node_modules/@acme",
    "f",
    "/srv/shop/node_modules/@acme/db/a.js:1:1",
  )
  expect owns(:python, "/srv/shop", "f", "/srv/shop/vendors/a.py:1")
}

test "a Go frame goes by its package or its file" {
  expect owns(
    :go,
    each("acme.io/shop", "/srv/shop"),
    "acme.io/shop/cart.Pay",
    "/srv/shop/cart/pay.go:1",
  )
  expect owns(:go, "main", "main.(*Cart).Pay", "./m.go:1")
  expect not owns(:go, "main", "runtime.main", "runtime/proc.go:1")
}
