# Prints random chains of causes, each followed by its true line numbers. See runtimes_test.go.
import random
import sys
import traceback

random.seed(1)


def descend(depth):
    if depth == 0:
        raise ValueError("root\nsecond line")
    choice = random.randrange(8)
    if choice < 6:
        descend(depth - 1)
    try:
        descend(depth - 1)
    except Exception as cause:
        if choice == 6:
            raise RuntimeError("wrapper") from cause
        raise KeyError("while handling")


def print_truth(error):
    if error.__context__:
        print_truth(error.__context__)
    print(*(frame.lineno for frame in reversed(traceback.extract_tb(error.__traceback__))))


for depth in range(60):
    try:
        descend(depth)
    except Exception as error:
        traceback.print_exc(file=sys.stdout)
        print("=truth=")
        print_truth(error)
        print("=end=")
