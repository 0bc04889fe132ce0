# Prints random groups and chains, raised or not, each followed by its true line numbers.
# See runtimes_test.go.
import random
import sys
import traceback

random.seed(1)


def throw(error, depth):
    if depth:
        throw(error, depth - 1)
    raise error


def raised(error):
    try:
        throw(error, random.randrange(7))
    except Exception:
        return error


def make(depth):
    message = random.choice(["refused", "refused\nKeyError: quoted", "table\n+-+---+\n|a|  b|"])
    if depth and random.randrange(2):
        error = ExceptionGroup(message, [make(depth - 1) for _ in range(random.randint(1, 3))])
    else:
        error = ValueError(message)
    if depth and random.randrange(2):
        setattr(error, random.choice(["__cause__", "__context__"]), make(depth - 1))
    return raised(error) if random.randrange(2) else error


def print_truth(error):
    deeper = error.__cause__ or error.__context__ or getattr(error, "exceptions", [None])[0]
    if deeper:
        print_truth(deeper)
    print(*(frame.lineno for frame in reversed(traceback.extract_tb(error.__traceback__))))


for case in range(60):
    error = raised(make(case % 4))
    traceback.print_exception(error, file=sys.stdout)
    print("=truth=")
    print_truth(error)
    print("=end=")
