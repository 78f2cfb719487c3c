// A command fails with this if it has nothing usable to work on. main prints it, and exits with 2.
pub data Refusal { message: Text }
