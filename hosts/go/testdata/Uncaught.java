// Logs an error, and then dies of another. See marks_test.go.
public class Uncaught {
  static class Declined extends RuntimeException {
    Declined(String message) {
      super(message);
    }
  }

  public static void main(String[] args) {
    System.err.println("java.lang.Error: cache miss");
    throw new Declined("card refused\nby the bank");
  }
}
