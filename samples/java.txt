Exception in thread "main" java.lang.RuntimeException: checkout failed
	at com.acme.shop.Checkout.main(Checkout.java:15)
Caused by: java.lang.IllegalArgumentException: bad price
in row 7
	at com.acme.shop.Checkout.price(Checkout.java:9)
	at java.base/java.lang.Iterable.forEach(Iterable.java:75)
	at com.acme.shop.Checkout.pay(Checkout.java:12)
	... 1 more
	Suppressed: java.lang.IllegalStateException: receipt not printed
		at com.acme.shop.Checkout$Receipt.close(Checkout.java:5)
		... 2 more
	Caused by: java.io.IOException: out of paper
		... 3 more
Caused by: java.lang.NumberFormatException: For input string: "12.50"
	at java.base/java.lang.NumberFormatException.forInputString(NumberFormatException.java:67)
	at java.base/java.lang.Integer.parseInt(Integer.java:668)
	at java.base/java.lang.Integer.parseInt(Integer.java:786)
	at com.acme.shop.Checkout.price(Checkout.java:8)
	... 3 more
