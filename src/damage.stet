// What's wrong with a file that can't be read. Each reader lists its own problems.

pub data Damage { line: Int, message: Text }

pub fn Damage.in_file(self, file: Str) -> Text { "{file}: line {@line}: {@message}" }
