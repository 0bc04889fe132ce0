  + Exception Group Traceback (most recent call last):
  |   File "/srv/shop/group.py", line 9, in <module>
  |     try: run()
  |          ^^^^^
  |   File "/srv/shop/group.py", line 8, in run
  |     def run(): raise ExceptionGroup("tasks", [attempt(charge), ExceptionGroup("inner", [attempt(ship)]), TypeError("bare")])
  |                ^^^^^^^^^^^^^^^^^^^^^^^^^^^^^^^^^^^^^^^^^^^^^^^^^^^^^^^^^^^^^^^^^^^^^^^^^^^^^^^^^^^^^^^^^^^^^^^^^^^^^^^^^^^^^
  | ExceptionGroup: tasks (3 sub-exceptions)
  +-+---------------- 1 ----------------
    | Traceback (most recent call last):
    |   File "/srv/shop/group.py", line 2, in charge
    |     try: {}["card"]
    |          ~~^^^^^^^^
    | KeyError: 'card'
    | 
    | The above exception was the direct cause of the following exception:
    | 
    | Traceback (most recent call last):
    |   File "/srv/shop/group.py", line 6, in attempt
    |     try: f()
    |          ^^^
    |   File "/srv/shop/group.py", line 3, in charge
    |     except KeyError as e: raise ValueError("no card") from e
    |                           ^^^^^^^^^^^^^^^^^^^^^^^^^^^^^^^^^^
    | ValueError: no card
    +---------------- 2 ----------------
    | ExceptionGroup: inner (1 sub-exception)
    +-+---------------- 1 ----------------
      | Traceback (most recent call last):
      |   File "/srv/shop/group.py", line 6, in attempt
      |     try: f()
      |          ^^^
      |   File "/srv/shop/group.py", line 4, in ship
      |     def ship(): raise OSError("no van")
      |                 ^^^^^^^^^^^^^^^^^^^^^^^
      | OSError: no van
      +------------------------------------
    +---------------- 3 ----------------
    | TypeError: bare
    +------------------------------------

The above exception was the direct cause of the following exception:

Traceback (most recent call last):
  File "/srv/shop/group.py", line 10, in <module>
    except Exception as e: raise RuntimeError("checkout failed") from e
                           ^^^^^^^^^^^^^^^^^^^^^^^^^^^^^^^^^^^^^^^^^^^^
RuntimeError: checkout failed
