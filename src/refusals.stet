// The one failure for a file or an option that can't be used. main prints it, and exits with 2.

pub data BadInput { message: Text }
