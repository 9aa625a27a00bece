// The command comes once its parts are built.

fn main() {}
