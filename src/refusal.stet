// Why a command was refused. The console shows ERR, the case's name and the advice.
pub table Refusal | advice: Str {
  unknown         | "that isn't a command, and HELP lists them"
  title           | "a title is 1 to 200 bytes of printable text"
}
