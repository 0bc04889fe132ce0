Traceback (most recent call last):
  File "/srv/shop/shop.py", line 6, in cart
    try: load("{", 9)
         ^^^^^^^^^^^^
  File "/srv/shop/shop.py", line 3, in load
    if depth: return load(text, depth - 1)
                     ^^^^^^^^^^^^^^^^^^^^^
  File "/srv/shop/shop.py", line 3, in load
    if depth: return load(text, depth - 1)
                     ^^^^^^^^^^^^^^^^^^^^^
  File "/srv/shop/shop.py", line 3, in load
    if depth: return load(text, depth - 1)
                     ^^^^^^^^^^^^^^^^^^^^^
  [Previous line repeated 6 more times]
  File "/srv/shop/shop.py", line 4, in load
    return json.loads(text)
           ^^^^^^^^^^^^^^^^
  File "/usr/lib/python3.11/json/__init__.py", line 346, in loads
    return _default_decoder.decode(s)
           ^^^^^^^^^^^^^^^^^^^^^^^^^^
  File "/usr/lib/python3.11/json/decoder.py", line 337, in decode
    obj, end = self.raw_decode(s, idx=_w(s, 0).end())
               ^^^^^^^^^^^^^^^^^^^^^^^^^^^^^^^^^^^^^^
  File "/usr/lib/python3.11/json/decoder.py", line 353, in raw_decode
    obj, end = self.scan_once(s, idx)
               ^^^^^^^^^^^^^^^^^^^^^^
json.decoder.JSONDecodeError: Expecting property name enclosed in double quotes: line 1 column 2 (char 1)

The above exception was the direct cause of the following exception:

Traceback (most recent call last):
  File "/srv/shop/shop.py", line 8, in <module>
    try: cart()
         ^^^^^^
  File "/srv/shop/shop.py", line 7, in cart
    except ValueError as e: raise KeyError("cart") from e
                            ^^^^^^^^^^^^^^^^^^^^^^^^^^^^^
KeyError: 'cart'

During handling of the above exception, another exception occurred:

Traceback (most recent call last):
  File "/srv/shop/shop.py", line 9, in <module>
    except KeyError: raise RuntimeError("checkout failed\nin row 7")
                     ^^^^^^^^^^^^^^^^^^^^^^^^^^^^^^^^^^^^^^^^^^^^^^^
RuntimeError: checkout failed
in row 7
