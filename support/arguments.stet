// How the package's programs refuse an argument.

import system { Env }

pub data BadArgument { argument: Text }

// For a program that takes no arguments. It quotes the first that it was given.
pub fn refuse_any() {
  if Env.args().first() is some(argument) { fail BadArgument { argument: "{argument}" } }
}
