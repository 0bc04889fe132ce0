import java.util.ArrayList;
import java.util.List;
import java.util.Random;

// Prints random chains of causes, each followed by its true line numbers. See runtimes_test.go.
public class Chains {
  static final Random random = new Random(1);
  static int wrappers = 0;

  static void descend(int depth) {
    if (depth == 0) throw new IllegalStateException("root\nsecond line");
    int choice = random.nextInt(8);
    if (choice < 4) descend(depth - 1);
    else if (choice < 7) descend(depth - 1);
    else wrap(depth - 1);
  }

  static void wrap(int depth) {
    try {
      descend(depth);
    } catch (RuntimeException cause) {
      if (random.nextBoolean()) cause.addSuppressed(new Error("aside", new Error("aside's cause")));
      String ending = List.of("", " [1]", " [1]\nTypeError: quoted").get(random.nextInt(3));
      RuntimeException wrapper = new RuntimeException("wrapper " + wrappers++ + ending, cause);
      tangle(wrapper);
      throw wrapper;
    }
  }

  // Java prints each exception once, wherever it first comes up, and only refers to it after that.
  static void tangle(Throwable wrapper) {
    List<Throwable> chain = chainOf(wrapper);
    Throwable shared = chain.get(random.nextInt(chain.size()));
    int choice = random.nextInt(8);
    if (choice == 0 && shared != wrapper) wrapper.addSuppressed(shared);
    if (choice == 1) wrapper.addSuppressed(new Error("close failed", shared));
    if (choice == 2 && chain.get(0).getCause() == null) chain.get(0).initCause(wrapper);
  }

  // From the deepest cause outward. A circle is followed only once.
  static List<Throwable> chainOf(Throwable error) {
    List<Throwable> chain = new ArrayList<>();
    for (; error != null && !chain.contains(error); error = error.getCause()) chain.add(0, error);
    return chain;
  }

  static void printTruth(Throwable error) {
    for (Throwable each : chainOf(error)) {
      for (StackTraceElement frame : each.getStackTrace()) System.out.print(frame.getLineNumber() + " ");
      System.out.println();
    }
  }

  public static void main(String[] args) throws Exception {
    // In a thread of its own, the stack has none of the launcher's frames.
    Thread thread = new Thread(() -> {
      for (int depth = 0; depth < 60; depth++) {
        try {
          descend(depth);
        } catch (RuntimeException error) {
          error.printStackTrace(System.out);
          System.out.println("=truth=");
          printTruth(error);
          System.out.println("=end=");
        }
      }
    });
    thread.start();
    thread.join();
  }
}
