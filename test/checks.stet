// How the scripts in this folder report a wrong answer. It has no `main`, so it isn't run as one.

pub data WrongAnswer { about: Text }

pub fn check(about: Str, is_right: Bool) {
  if not is_right { fail WrongAnswer { about } }
}
