import java.util.Random;

// Prints random chains of causes, each followed by its true line numbers. See runtimes_test.go.
public class Chains {
  static final Random random = new Random(1);

  static void descend(int depth) {
    if (depth == 0) throw new IllegalStateException("root\nsecond line");
    int choice = random.nextInt(8);
    if (choice < 4) descend(depth - 1);
    else if (choice < 7) descend(depth - 1);
    else wrap(depth - 1);
  }

  static void wrap(int depth) {
    try {
      descend(depth);
    } catch (RuntimeException cause) {
      if (random.nextBoolean()) cause.addSuppressed(new Error("aside", new Error("aside's cause")));
      throw new RuntimeException("wrapper", cause);
    }
  }

  static void printTruth(Throwable error) {
    if (error.getCause() != null) printTruth(error.getCause());
    for (StackTraceElement frame : error.getStackTrace()) System.out.print(frame.getLineNumber() + " ");
    System.out.println();
  }

  public static void main(String[] args) throws Exception {
    // In a thread of its own, the stack has none of the launcher's frames.
    Thread thread = new Thread(() -> {
      for (int depth = 0; depth < 60; depth++) {
        try {
          descend(depth);
        } catch (RuntimeException error) {
          error.printStackTrace(System.out);
          System.out.println("=truth=");
          printTruth(error);
          System.out.println("=end=");
        }
      }
    });
    thread.start();
    thread.join();
  }
}
